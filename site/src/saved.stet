// What the browser keeps for the player.
import storage
import ./mailbox { Mailbox }
import ./mornings { MorningNumber }
import ./progress { Progress }
import ./stack { Stack }

live progress_slot = storage.slot("progress", Progress {}, from_text: progress.from_text)

pub live so_far = @progress_slot.value

pub fn record(morning: MorningNumber, stack: Stack) {
  @progress_slot.change(it => it.record(morning, stack))
}

live mailbox_slot = storage.slot("mailbox", Mailbox {}, from_text: mailbox.from_text)

pub live from_friends = @mailbox_slot.value

pub fn record_link(code: Str, stack: Stack) { @mailbox_slot.change(it => it.record(code, stack)) }
