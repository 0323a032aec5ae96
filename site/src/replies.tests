// The claims say which price a reply ends on. These say that its words mean yes, maybe or no.
test reply {
  :accept, 30, :friendly            => "Hi! Yes, $30 works for me. Thank you so much, and I hope you love it!"
  :accept, 30, :brief               => "$30 works. It's yours!"
  :accept, 30, :firm                => "I accept your offer of $30. It's yours as soon as you've paid."
  :accept_at(14.99), 16, :friendly  => "Hi! Yes, and you don't even need to pay $16. It's yours for $14.99. Thank you so much, and I hope you love it!"
  :accept_at(14.99), 16, :brief     => "Yes, and make it just $14.99. It's yours!"
  :accept_at(14.99), 16, :firm      => "I accept, at the lower price of $14.99. It's yours as soon as you've paid."
  :counter(1200), 999.50, :friendly => "Hi, and thanks for the offer! I can't quite do $999.50, but I'd be happy to let it go for $1,200. Would that work for you?"
  :counter(1200), 999.50, :brief    => "Thanks! Could you do $1,200?"
  :counter(1200), 999.50, :firm     => "Thanks for your offer. I can't accept $999.50, but it's yours for $1,200."
  :stay_at(36.50), 30, :friendly    => "Hi, and thanks for getting back to me! I can't quite do $30, so I'm staying at $36.50. Would that work for you?"
  :stay_at(36.50), 30, :brief       => "Thanks, but I'm staying at $36.50."
  :stay_at(36.50), 30, :firm        => "Thanks for your offer. I can't accept $30, and I'm staying at $36.50."
  :decline, 0.05, :friendly         => "Hi, and thanks for your interest! I'm afraid $0.05 is lower than I can go right now, but you're very welcome to make another offer."
  :decline, 0.05, :brief            => "Thanks, but I'll pass at $0.05."
  :decline, 0.05, :firm             => "Thanks for your offer, but $0.05 is too low."
  :back_out, 8, :friendly           => "Hi, and thank you so much! I'm really sorry, but it turns out that I can't sell it for $8 after all."
  :back_out, 8, :brief              => "I'm sorry, but I can't sell it for $8 after all."
  :back_out, 8, :firm               => "Thanks for your offer. I'm sorry, but I can't sell it for $8 after all."
}
