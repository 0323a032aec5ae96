import ./helpers { date, plan_for, rounds_of }
import ./money { Usd }

test "a refusal apologizes just if the offer meets her listed price or last counter" {
  today = date("2027-01-08")
  listed: Price = each(8, 30.50, 50)
  counters: List<Price> = each([], [8.50], [31], [40, 31])
  answers = Answers {
    ..Answers.example(today),
    price: money.plain(listed),
    fallback: each("", "25", "60"),
    rounds: rounds_of(counters.map(counter => (Price(5), counter))),
  }

  listing = answers.listing(today) else panic("there's no advice")
  plan = plan_for(listing)
  short_by = each(0, 1)
  for cents in 50..=6000 by 50 {
    offer: Price = Usd.units(cents - short_by)
    report = Report.of(Answers { ..answers, offer: money.plain(offer) }, today, plan)
      else panic("there's no offer")
    is_her_price = offer >= listed or (counters.last() is some(last) and offer >= last)
    for tone in Tone.all {
      reply = report.reply(tone)
      expect reply.contains("sorry") == (report.advice() is :decline and is_her_price)
      if is_her_price {
        expect not reply.contains("low") and not reply.contains("another")
      }
    }
  }
}
