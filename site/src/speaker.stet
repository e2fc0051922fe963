// Runs the player in a worker, where a busy page can't make it skip, and sends it to the speakers.
import browser
import sound
import ./audio/player { Order, Player }
import ./audio/voice { sample_rate }
import ./transport

const lead = 80ms

// In a page test the worker makes no sound, so its player never moves. Through this port a test
// can give the same orders to a player of its own, and say where that one is.
pub port Monitor {
  position_after(orders: List<Order>, reported: F64) within forever -> F64
}

pub data AsReported {}

pub AsReported is Monitor {
  fn position_after(self, _orders: List<Order>, reported: F64) -> Monitor.position_after {
    :ok(reported)
  }
}

// A browser allows sound only after a click or a key press, so this is made for the first order.
var audio: AudioContext? = none
var orders: List<Order> = []

// What can be wrong with the sound.
// - `unsupported`: this browser can't play it at all, which is for good.
// - `not_loaded`: the player's scripts couldn't be fetched. The next order tries again.
// - `refused`: the browser wouldn't wake it. The next order asks again.
pub type Trouble = unsupported | not_loaded | refused

// How the last try at making a player went wrong, and the last try at waking the sound. They're
// tried side by side, and one may work while the other fails.
var loading_trouble: Trouble? = none
var waking_trouble: Trouble? = none

// Waking doesn't matter while there's no player to hear.
pub live trouble: Trouble? = @loading_trouble else @waking_trouble

pub fn send(take order: Order) {
  if not window.supports("AudioContext") { @loading_trouble = :unsupported }
  if @loading_trouble == :unsupported { return }
  if @audio is none { @audio = AudioContext(sample_rate: sample_rate) }
  @orders.push(order)
  wake()
}

// A browser suspends the sound by itself at times, as for a phone call.
action wake() {
  restart if running

  context = @audio else return
  @waking_trouble = none
  await context.resume() catch _ { @waking_trouble = :refused }
}

// A context remembers that a script failed to load, so the next try needs a new one.
action start_over(context: AudioContext) {
  overlap if running

  wake.stop()
  @loading_trouble = :not_loaded
  @audio = none
  @orders = []
  transport.give_up()
  await context.close()
}

task deliver_orders {
  run while @audio is not none

  context = @audio else return
  var (node, player, _) = await sound.keep_ahead(
    context,
    () => Player(),
    Player.fill,
    channels: 2,
    ahead: lead,
  ) else {
    // A browser has no audioWorklet on a page without https.
    if context.supports("audioWorklet") {
      start_over(context)
    } else {
      @loading_trouble = :unsupported
    }

    return
  }

  @loading_trouble = none
  node.connect(context.destination)
  loop {
    await until transport.is_playing or not @orders.is_empty()
    batch = replace(edit @orders, [])
    reported = await player.run((edit it) => {
      for order in batch { it.obey(order) }
      it.position
    })

    :ok(position) = await Monitor.position_after(batch, reported) else return

    // A position is no news if an order is about to move the player.
    if @orders.is_empty() {
      transport.keep_in_step(position, F64(lead.ms()) / 1000.0 + context.base_latency)
    }

    await sleep(20ms)
  }
}
