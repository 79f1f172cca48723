// The buttons that swap the hills, or the valleys.
import icons { Icon }
import ./bench
import ./landscape { Pair }

// They stay enabled when a swap would do nothing, so that the coach can say why.
pub view Swaps() {
  <div class="swaps">
    for pair in Pair.all {
      <button on.click={bench.swap(pair)}>
        <Icon name={icons.arrow_left_right}/>"Swap {pair.name}"
      </button>
    }
  </div>
}
