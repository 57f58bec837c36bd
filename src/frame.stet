// The repeating frame. Frames are numbered from the start of 1970 in UTC, so a radio with a good
// clock can tell which frame it is without asking.
import ./schedule { SlotCount }

pub type SlotMs = Int where 1 <= it <= 60_000
pub type FrameNumber = Int

pub data Frame { slot_count: SlotCount = 64, slot_ms: SlotMs = 250 }

pub fn Frame.number_at(self, time: Moment) -> FrameNumber {
  spec length = @slot_count * @slot_ms
  claim result * length <= time.ms() < (result + 1) * length

  time.ms().floor_div(@slot_count * @slot_ms)
}

pub fn Frame.length(self) -> Duration { Duration.from_ms(@slot_count * @slot_ms) }

// How long it is until the next frame begins.
pub fn Frame.time_left(self, time: Moment) -> Duration {
  length = @slot_count * @slot_ms
  Duration.from_ms(length - time.ms().floor_mod(length))
}

// How long to sleep while waiting for a frame. The date may be set at any time, so a long frame
// isn't slept through.
pub fn Frame.until_next_look(self, time: Moment) -> Duration { min(@time_left(time), 1s) }

expect Frame {}.time_left(Moment.from_ms(16_000)) == 16s
expect Frame {}.number_at(Moment.from_ms(15_999)) == 0
expect Frame {}.number_at(Moment.from_ms(16_000)) == 1
