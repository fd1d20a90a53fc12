// What the browser keeps for the player.
import storage
import ./mornings { MorningNumber }
import ./progress { Progress }
import ./stack { Stack }

live progress_slot = storage.slot("progress", Progress {})

pub live so_far = @progress_slot.value

pub fn record(morning: MorningNumber, stack: Stack) {
  @progress_slot.change(it => it.record(morning, stack))
}
