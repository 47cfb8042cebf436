// What you're told when a press would add a thirteenth friendship.
import widgets/dialog
import ../commands
import ./focus { go_to_top }

pub action explain() {
  skip if running

  if await dialog.confirm(
    "The shelf is full",
    detail: "It holds twelve friendships. To add another, you’ll have to forget one.",
    accept: "See the shelf",
    decline: "Not now",
  ) {
    commands.show_shelf(true)
    go_to_top()
  }
}
