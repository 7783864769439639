// How a project's rounds and fees are shown.
import locale
import ../../src/projects { Overview }
import ../../src/terms { Currency, Money }

pub fn price(amount: Money, currency: Currency) -> Text {
  locale.money(amount, currency.name.upper_ascii())
}

// One pip for each included round, filled while it's unused.
pub view RoundMeter(project: Overview) {
  live included = project.terms.included_rounds
  live fee = price(project.terms.extra_fee, project.currency)

  <div class="meter" class.spent={project.rounds_left == 0}>
    <div class="pips" aria-hidden="true">
      for index in 0..@included {
        <span class="pip" class.left={index < project.rounds_left}></span>
      }
    </div>
    if project.rounds_left > 0 {
      <strong>
        "{project.rounds_left} of {@included.with_noun("included round", "included rounds")} left"
      </strong>
      <small>"Then {@fee} a round"</small>
    } else {
      <strong>"No included rounds left"</strong>
      <small>"Each further round costs {@fee}"</small>
    }
  </div>
}
