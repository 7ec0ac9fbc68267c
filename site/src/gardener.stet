// The gardener's saved garden, and the pollen that's on the brush.
import storage
import widgets/dialog
import widgets/toasts
import ./rules/bed { Plant, Plot }
import ./rules/ear { Ear, Place }
import ./rules/garden { Garden }
import ./rules/names { GivenName }
import ./rules/nicknames { Refusal }
import ./rules/packets { Packet }

fn new_luck() -> u32 { u32(Random.below(1 << 32)) }

// This only counts until a garden has been saved.
var first_luck = new_luck()

live saved = storage.slot("garden", Garden(@first_luck), on.outside_change: drop_pollen())
pub live garden = @saved.value

// Each name in the garden goes through this on its way to the screen.
pub live nicknames = @garden.nicknames

// Whether `garden` is standing in for a save that can't be read, which its first change replaces.
pub live is_unreadable = @saved.is_unreadable

// The plot whose pollen is being carried.
pub var pollen_plot: Plot? = none

pub live pollen_plant: Plant? = if @pollen_plot is some(plot) {
  @garden.bed.plots[plot]
} else {
  none
}

// Takes a step, but only in the garden that this tab is showing. It may have missed another tab's
// save, and then the same plot, id or name could be something else. Returns none if it had.
fn change<R: Owned>(step: pure fn(edit Garden) -> R) -> ignorable R? {
  on_screen = @garden
  outcome = @saved.change(it => if it == on_screen { some(step(edit it)) } else { none })
  if outcome is none { refuse() }
  outcome
}

fn refuse() {
  toasts.show(
    "Your garden has changed in another tab, so nothing was done. Have another look.",
    kind: :warning,
  )
}

// Asks the gardener a question. A yes doesn't count if another tab has changed the garden
// meanwhile, since it was about the garden as it was.
pub fn confirm(
  title: Str,
  detail: Str,
  accept: Str,
  decline: Str? = none,
  is_destructive: Bool = false,
) -> Bool {
  asked_about = @garden
  is_sure = await dialog.confirm(
    title,
    detail: detail,
    accept: accept,
    decline: decline,
    is_destructive: is_destructive,
  )
  if not is_sure { return false }
  if @garden != asked_about { refuse() }
  @garden == asked_about
}

pub fn start_over() -> Bool {
  drop_pollen()
  luck = new_luck()
  change(it => it = Garden(luck)) is not none
}

pub fn sow_packet(packet: Packet) { change(it => it.sow_packet(packet)) }

pub fn sow_saved(name: GivenName) { change(it => it.sow_saved(name)) }

// Returns the name that the kernel was given.
pub fn pick(ear_id: Int, place: Place) -> GivenName? { try change(it => it.pick(ear_id, place)) }

pub fn pop_ear(ear_id: Int) -> Bool { change(it => it.pop_ear(ear_id)) is not none }

pub fn pop_saved(name: GivenName) { change(it => it.pop_saved(name)) }

// Returns why the name won't do, if the gardener should try another. As with a yes, it doesn't
// count if another tab has changed the garden since it was asked for.
pub fn rename(asked_about: Garden, given: GivenName, typed: Str) -> Refusal? {
  if @garden != asked_about {
    refuse()
    return none
  }

  refusal = @garden.refusal(given, typed)
  if refusal is none { change(it => it.rename(given, typed)) }
  refusal
}

pub fn pull_up(plot: Plot) {
  if @pollen_plot == plot { drop_pollen() }
  change(it => it.bed.pull_up(plot))
}

pub fn set_bagged(plot: Plot, is_bagged: Bool) { change(it => it.bed.set_bagged(plot, is_bagged)) }

pub fn take_pollen(plot: Plot) { @pollen_plot = plot }

pub fn drop_pollen() { @pollen_plot = none }

pub fn dust(to: Plot) {
  from = @pollen_plot else return
  change(it => it.bed.dust(from, to))
  drop_pollen()
}

// Returns the ears that were brought in.
pub fn harvest() -> List<Ear>? {
  drop_pollen()
  change(it => {
    crop = it.crop()
    it.harvest()
    crop
  })
}

pub fn brush_off(from: Plot, to: Plot) { change(it => it.bed.brush_off(from, to)) }
