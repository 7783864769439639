// What the client has paid for, and what each further round costs.

pub type Money = Decimal(2)
pub type Fee = Money where 0 <= it <= 100_000, "Enter a fee from 0 to 100,000."
pub type IncludedRounds = Int where 0 <= it <= 20, "Choose from 0 to 20 rounds."
pub type Currency = usd | eur | gbp | cad | aud

pub data Terms { included_rounds: IncludedRounds, extra_fee: Fee }

pub fn Terms.is_as_good_as(self, agreed: Terms) -> Bool {
  @included_rounds >= agreed.included_rounds and @extra_fee <= agreed.extra_fee
}

// The terms, and how many rounds have been sent under them. Extra rounds are counted apart, so that
// a round that the writer adds later is a whole free round.
pub data Allowance { terms: Terms, included_used: Size = 0, extra_used: Size = 0 }
  where included_used <= terms.included_rounds

pub fn Allowance.rounds_left(self) -> Int { @terms.included_rounds - @included_used }
pub fn Allowance.rounds_sent(self) -> Int { @included_used + @extra_used }

// What the next round will cost, or none if it's included.
pub fn Allowance.next_fee(self) -> Fee? {
  if @rounds_left() > 0 { none } else { @terms.extra_fee }
}

// Counts one round, and returns its fee.
pub fn Allowance.use_round(edit self) -> Fee? {
  claim @included_used + @extra_used == old @included_used + old @extra_used + 1
  claim (result is none) == (old @included_used < @terms.included_rounds)

  fee = @next_fee()
  if fee is none { @included_used += 1 } else { @extra_used += 1 }
  fee
}
