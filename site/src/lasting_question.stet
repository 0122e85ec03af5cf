// A question about something destructive, which stays open if the row that asked it moves or goes.
// `dialog.confirm` closes a row's question then, even one from an action at the top of a file. So
// this hands it to a task, which belongs to no row.
import widgets/dialog

type Question = open(title: Text, detail: Text, accept: Text) | accepted | declined

var latest = Question.declined

pub fn confirm(title: Str, detail: Str, accept: Str) -> Bool {
  @latest = :open(title, detail, accept)
  await until @latest is not :open(..)
  @latest is :accepted
}

task ask {
  run while @latest is :open(title, detail, accept)

  is_accepted = await dialog.confirm(title, detail, accept: accept, is_destructive: true)
  @latest = if is_accepted { :accepted } else { :declined }
}
