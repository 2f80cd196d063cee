// Every offer that has been answered, newest first.
import ../../share/bedtime { Bedtime, Offer, maker_of }
import ../../share/cast { Cast }

pub view History(cast: Cast, bedtime: Bedtime) {
  live settled = if bedtime.open_offer() is none {
    bedtime.offers.size
  } else {
    bedtime.offers.size - 1
  }

  <div class="history">
    <h2>"The story so far"</h2>
    if @settled == 0 {
      <p class="muted">"Teeth are brushed and pajamas are on. Nothing's been agreed yet."</p>
    }
    <ol>
      for i in reverse 0..@settled {
        (offer, side) = (bedtime.offers[i], maker_of(i + 1))
        <li class={side.name} class.accepted={offer.is_accepted}>
          <small>"{cast.player(side).name}'s offer · {fate(bedtime, i)}"</small>
          <Treats offer={offer} skipped_from={skipped_from(bedtime, i)}/>
          if not offer.remark.is_empty() { <q>{offer.remark}</q> }
        </li>
      }
    </ol>
  </div>
}

fn fate(bedtime: Bedtime, index: Int) -> Text {
  if bedtime.offers[index].is_accepted { return "accepted" }
  if index == bedtime.offers.size - 1 { "never answered" } else { "turned down" }
}

// Where in an offer the treats begin that were agreed on but not given, because the duel had ended.
fn skipped_from(bedtime: Bedtime, index: Int) -> Int {
  offer = bedtime.offers[index]
  if not offer.is_accepted { return offer.treats.size }
  given_earlier = bedtime.offers[..index].filter(it => it.is_accepted).sum(it => it.treats.size)
  bedtime.given.size - given_earlier
}

view Treats(offer: Offer, skipped_from: Int) {
  <p>
    for i, treat in offer.treats key i {
      if i > 0 { " → " }
      if i < skipped_from { {treat.title} } else { <del title="Never given">{treat.title}</del> }
    }
  </p>
}
