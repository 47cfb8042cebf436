// What each friend owes, as of the night that's on show.
import ../game
import ../ledger { Entry, entries_on }
import ../loans { aloft_after }
import ../nights { Person }
import ../picture/chart { Chart }
import ../wording { counted_by }
import ./words { Words }

pub view Accounts() {
  live yours = entries_on(game.friendship.told(), :you, game.reader, game.night)
  live hers = entries_on(game.friendship.told(), :her, game.reader, game.night)
  live aloft = aloft_after(game.friendship.told(), game.reader, game.night)

  <div class="accounts">
    <div class="across"><Chart night={game.night} entries={@yours + @hers}/></div>
    <Debts
      debtor={:you}
      entries={@yours}
      heading="She remembers, so you must"
      hint="Nothing, until she recalls something."
    />
    <Debts
      debtor={:her}
      entries={@hers}
      heading="You remember, so she must"
      hint="Nothing, until you mention something."
    />
    if not @aloft.is_empty() {
      <p class="aloft across">
        "On the moon, and owed back: {@aloft.map(loan => "the {loan.keepsake.name}").join(", ")}."
      </p>
    }
  </div>
}

view Debts(debtor: Person, entries: [Entry], heading: Str, hint: Str) {
  counter = if debtor == :you { Person.you } else { game.reader }

  <section class="debts by-{debtor.name}">
    <h2 class="eyebrow">{heading}</h2>
    if entries.is_empty() { <p>{hint}</p> }
    <ul>
      for entry in entries {
        <li class={entry.standing.name}>
          <span><Words words={entry.obligation.memory.deed.task}/>" "</span>
          <small>
            match entry.standing {
              :ahead => "{counted_by(counter, entry.obligation.memory.night)}"
              :due => "tonight"
              :kept => "kept"
            }
          </small>
        </li>
      }
    </ul>
  </section>
}
