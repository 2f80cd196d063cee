// Duels that put Pat's name in as many places as they can, and a tour of the screens that show it.
import test_tabs { BrowserTab, css }
import server/scenarios { wait }
import ../../share/secrets { deal_next, sample }
import ../account { joined, signed_in }
import ../moves
import ./duel_steps { Trio, hosted_by_pat, link_of, offer }
import ./screens { again }

pub fn hosted_and_countered_by_pat(group: Trio) -> Text {
  id = hosted_by_pat(group)
  offer(group.tod, id, [:cup])
  offer(group.pat, id, [:dragon])
  id
}

pub fn hosted_and_given_up_by_pat(group: Trio) -> Text {
  id = hosted_and_countered_by_pat(group)
  group.pat.send(Server.moves.give_up(id))
  id
}

// Has `look` see each screen and dialog that can have a name in it, for both players.
pub fn tour(group: Trio, look: fn(BrowserTab)) {
  Trio { pat, tod, .. } = group
  deal_next(sample(patience: 24, sleep_point: 44))
  meltdown = hosted_by_pat(group)
  offer(tod, meltdown, [:dragon, :rocket, :bunny])
  pat.send(Server.moves.accept(meltdown, 1))
  offer(pat, meltdown, [:dragon, :rocket])
  tod.send(Server.moves.accept(meltdown, 2))

  called_off = hosted_by_pat(group)
  wait(24h)
  pat.send(Server.moves.call_off(called_off))
  abandoned = hosted_and_countered_by_pat(group)
  wait(72h)
  pat.send(Server.moves.claim_win(abandoned))
  given_up = hosted_and_given_up_by_pat(group)
  overdue = hosted_and_countered_by_pat(group)
  wait(72h)

  invitation = "/invite/{link_of(pat)}"
  duels = [meltdown, called_off, abandoned, given_up, overdue].map(id => "/duels/{id}")
  for person in group.players() {
    tab = person.open_tab("/")
    look(tab)
    for address in [Text("/scores"), invitation] + duels {
      tab.visit(address)
      look(tab)
    }

    tab.click(if tab.is_visible("Claim the win") { "Claim the win" } else { "Give up" })
    look(tab)
    tab.visit("/duels/{given_up}")
    tab.click(again)
    look(tab)
    tab.visit("/friends")
    look(tab)
    tab.click(css("li button:not([aria-label='Remove Hana'])"))
    look(tab)
    tab.close()
  }

  look(joined("Mal").open_tab(invitation))
  look(signed_in("admin").open_tab("/people"))
}
