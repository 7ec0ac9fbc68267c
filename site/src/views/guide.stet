// The note at the top of the page that says what to try next.
import icons { Icon }
import ../advice
import ../gardener
import ../screens { Screen }

pub view Guide() {
  live next = advice.for_garden(gardener.garden, screens.current == :garden)
  live where_to: Screen = if @next == :save { :bench } else { :garden }

  <aside class="guide" aria-label="What to try next">
    <Icon name={icons.sprout}/>
    <p><b>{@next.headline}</b> " {@next.detail}"</p>
    if screens.current != @where_to {
      <button class.primary={@next == :admire} on.click={screens.show(@where_to)}>
        "To the {@where_to.name}"
        <Icon name={icons.arrow_right}/>
      </button>
    }
  </aside>
}
