// The marked things that are recorded where they don't suit.
import icons { Icon }
import ../../src/marks { Warning }
import ./where_dialog { WhereDialog }

pub view Warnings(home_id: Text, warnings: [Warning]) {
  var moving: Text? = none

  if not warnings.is_empty() {
    <ul class="warnings" aria-label="Things to put away">
      for warning in warnings {
        <WarningLine warning={warning}>
          <button
            aria-label="Record a new place for {warning.thing}"
            on.click={@moving = warning.thing_id}
          >
            <Icon name={icons.map_pin}/>"Record a new place"
          </button>
        </WarningLine>
      }
    </ul>
  }
  if @moving is some(id) {
    <WhereDialog home_id={home_id} thing_id={id} on.close={@moving = none}/>
  }
}

// The focus starts here, so that they're in view when a long dialog opens.
pub view RepeatedWarnings(warnings: [Warning]) {
  if not warnings.is_empty() {
    <ul class="warnings repeated" aria-label="Things to put away" tabindex="-1" autofocus>
      for warning in warnings { <WarningLine warning={warning}/> }
    </ul>
  }
}

view WarningLine(warning: Warning, children: view()) {
  live is_cold = warning.mark is :cold

  <li class.cold={@is_cold}>
    <p>
      <Icon name={if @is_cold { icons.snowflake } else { icons.triangle_alert }}/>
      "{warning.thing} is in {warning.place}, and should be kept {if @is_cold { "cold" } else { "from the child" }}."
    </p>
    children()
  </li>
}

pub view PutAwayCount(warnings: [Warning]) {
  if not warnings.is_empty() {
    <p class="put-away">"{warnings.size.with_noun("thing needs", "things need")} putting away."</p>
  }
}
