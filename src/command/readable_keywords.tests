// Labels whose keywords would be cut or coded.
import server/scenarios { CommandResult, run_command, write_file }
import /src/main { with_tool }

const project_mail = [
  `{"id":"a","size":10,"read":true,"labels":["Inbox","Работа/Проекты 2019"]}`,
  `{"id":"b","size":20,"read":true,"labels":["Inbox","Работа/Проекты 2020"]}`,
  `{"id":"c","size":30,"read":true,"labels":["Inbox","Work/Customers/Northern Region/Returns 2019"]}`,
  `{"id":"d","size":40,"read":true,"labels":["Inbox","Work/Customers/Northern Region/Orders 2019"]}`,
  `{"id":"e","size":50,"read":true,"labels":["Inbox","Café"]}`,
].join("\n")

const readable_report = """
  Mail      5 messages in 5 conversations
  Split     0 conversations, by drafts, trash or spam
  Keywords  2 of 5
  Space     180 B of 180 B, with 30 B for 2 copies
            A budget of 210 bytes would fit every copy.

  Label                                        Becomes                                             Complete  Found  Missing  Copies  Guests  Discarded
  Café                                         keyword Cafe                                            100%      1        0       0       0          0
  Inbox                                        folder INBOX                                             80%      4        1       2       0          0
  Work/Customers/Northern Region/Orders 2019   keyword Work_Customers_Northern_Region_Orders_2019      100%      1        0       0       0          0
  Work/Customers/Northern Region/Returns 2019  folder Work/Customers/Northern Region/Returns 2019      100%      1        0       0       0          0
  Работа/Проекты 2019                          folder Работа/Проекты 2019                              100%      1        0       0       0          0
  Работа/Проекты 2020                          folder Работа/Проекты 2020                              100%      1        0       0       0          0

  """

test "a label whose keyword would be cut or coded stays a folder, even when space is short"
    with scenarios {
  with_tool(() => {
    write_file("mail", project_mail)
    expect run_command("mail --budget 180") == CommandResult { stdout: readable_report }
  })
}

const asked_for_report = """
  Mail      5 messages in 5 conversations
  Split     0 conversations, by drafts, trash or spam
  Keywords  3 of 5
  Space     230 B of 900 B, with 80 B for 2 copies

  Label                                        Becomes                                             Complete  Found  Missing  Copies  Guests  Discarded
  Inbox                                        folder INBOX                                            100%      5        0       2       0          0
  Projects 2020                                keyword Projects_2020                                   100%      1        0       0       0          0
  Work/Customers/Northern Region/Orders 2019   keyword Work_Customers_Northern_Region_Orders_2019      100%      1        0       0       0          0
  Work/Customers/Northern Region/Returns 2019  folder Work/Customers/Northern Region/Returns 2019      100%      1        0       0       0          0
  Кафе                                         folder Кафе                                             100%      1        0       0       0          0
  Работа/Проекты 2019                          keyword u0420u0430u0431u043eu0442u0430_u041fu0440u      100%      1        0       0       0          0

  """

test "a keyword is judged readable after renames, and the user may ask for one that isn't"
    with scenarios {
  with_tool(() => {
    write_file("mail", project_mail)
    renames = "--rename 'Работа/Проекты 2020=Projects 2020' --rename Café=Кафе"
    expect run_command("mail --budget 900 --as-keyword 'Работа/Проекты 2019' {renames}")
      == CommandResult { stdout: asked_for_report }
  })
}
