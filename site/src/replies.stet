// A message for the buyer. It's given nothing but the offer and her response, so it can't let slip
// her deadline.
import json { Json }
import ./advice { Advice }
import ./money { Amount, spoken }

pub table Tone | label: Str {
  friendly     | "Friendly"
  brief        | "Brief"
  firm         | "Firm"
}

pub Tone is Json

// What she tells the buyer. `stay_at` is a counter in which she doesn't come down from her asking
// price, and `back_out` declines an offer that meets it.
pub type Response =
  | accept
  | accept_at(Amount)
  | counter(Amount)
  | stay_at(Amount)
  | decline
  | back_out

// The advice that it follows.
pub fn Response.advice(self) -> Advice {
  match self {
    :accept => :accept
    :accept_at(price) => :accept_at(price)
    :counter(price) | :stay_at(price) => :counter(price)
    :decline | :back_out => :decline
  }
}

pub fn reply(response: Response, offer: Amount, tone: Tone) -> Text {
  // It ends on her price if she names one, and otherwise on the buyer's.
  claim ends_on(result, spoken(response.advice().price(offer)))

  match response {
    :accept => acceptance(spoken(offer), tone)
    :accept_at(price) => acceptance_for_less(spoken(offer), spoken(price), tone)
    :counter(price) => counteroffer(spoken(offer), spoken(price), tone)
    :stay_at(price) => repetition(spoken(offer), spoken(price), tone)
    :decline => refusal(spoken(offer), tone)
    :back_out => apology(spoken(offer), tone)
  }
}

// The message has that price, and no digit after it.
pub spec fn ends_on(message: [u8], price: [u8]) -> Bool {
  end = message.find_last_where(c => c.is_digit()) else return false
  message[..end + 1].ends_with(price)
}

spec fn is_figure(text: [u8]) -> Bool { text.last() is some(c) and c.is_digit() }

fn acceptance(offer: Str, tone: Tone) -> Text {
  claim if is_figure(offer) { ends_on(result, offer) }

  match tone {
    :friendly => "Hi! Yes, {offer} works for me. Thank you so much, and I hope you love it!"
    :brief => "{offer} works. It's yours!"
    :firm => "I accept your offer of {offer}. It's yours as soon as you've paid."
  }
}

fn acceptance_for_less(offer: Str, price: Str, tone: Tone) -> Text {
  claim if is_figure(price) { ends_on(result, price) }

  match tone {
    :friendly => "Hi! Yes, and you don't even need to pay {offer}. It's yours for {price}. Thank you so much, and I hope you love it!"
    :brief => "Yes, and make it just {price}. It's yours!"
    :firm => "I accept, at the lower price of {price}. It's yours as soon as you've paid."
  }
}

fn counteroffer(offer: Str, price: Str, tone: Tone) -> Text {
  claim if is_figure(price) { ends_on(result, price) }

  match tone {
    :friendly => "Hi, and thanks for the offer! I can't quite do {offer}, but I'd be happy to let it go for {price}. Would that work for you?"
    :brief => "Thanks! Could you do {price}?"
    :firm => "Thanks for your offer. I can't accept {offer}, but it's yours for {price}."
  }
}

fn repetition(offer: Str, price: Str, tone: Tone) -> Text {
  claim if is_figure(price) { ends_on(result, price) }

  match tone {
    :friendly => "Hi, and thanks for getting back to me! I can't quite do {offer}, so I'm staying at {price}. Would that work for you?"
    :brief => "Thanks, but I'm staying at {price}."
    :firm => "Thanks for your offer. I can't accept {offer}, and I'm staying at {price}."
  }
}

fn refusal(offer: Str, tone: Tone) -> Text {
  claim if is_figure(offer) { ends_on(result, offer) }

  match tone {
    :friendly => "Hi, and thanks for your interest! I'm afraid {offer} is lower than I can go right now, but you're very welcome to make another offer."
    :brief => "Thanks, but I'll pass at {offer}."
    :firm => "Thanks for your offer, but {offer} is too low."
  }
}

fn apology(offer: Str, tone: Tone) -> Text {
  claim if is_figure(offer) { ends_on(result, offer) }

  match tone {
    :friendly => "Hi, and thank you so much! I'm really sorry, but it turns out that I can't sell it for {offer} after all."
    :brief => "I'm sorry, but I can't sell it for {offer} after all."
    :firm => "Thanks for your offer. I'm sorry, but I can't sell it for {offer} after all."
  }
}
