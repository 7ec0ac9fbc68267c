// The gardener's saved garden, and the pollen that's on the brush.
import storage
import widgets/dialog
import ./rules/bed { Plant, Plot }
import ./rules/ear { Place }
import ./rules/garden { Ear, Garden }
import ./rules/packets { Packet }

fn new_luck() -> u32 { u32(Random.below(1 << 32)) }

// This only counts until a garden has been saved.
var first_luck = new_luck()

live saved = storage.slot("garden", Garden(@first_luck), on.outside_change: drop_pollen())
pub live garden = @saved.value

// The plot whose pollen is being carried.
pub var pollen_plot: Plot? = none

pub live pollen_plant: Plant? = if @pollen_plot is some(plot) {
  @garden.bed.plots[plot]
} else {
  none
}

// Asks the gardener a question. A yes doesn't count if another tab has started over meanwhile,
// since it was about the old garden.
pub fn confirm(title: Str, detail: Str, accept: Str, decline: Str? = none) -> Bool {
  luck = @garden.luck
  is_sure = await dialog.confirm(title, detail: detail, accept: accept, decline: decline)
  is_sure and @garden.luck == luck
}

pub fn start_over() {
  drop_pollen()
  @saved.set(Garden(new_luck()))
}

pub fn sow_packet(packet: Packet) { _ = @saved.change(it => it.sow_packet(packet)) }

pub fn sow_saved(name: Str) { _ = @saved.change(it => it.sow_saved(name)) }

// Returns the name that the kernel was given.
pub fn pick(ear_id: Int, place: Place) -> Text? { @saved.change(it => it.pick(ear_id, place)) }

pub fn pop_ear(ear_id: Int) { @saved.change(it => it.pop_ear(ear_id)) }

pub fn pop_saved(name: Str) { @saved.change(it => it.pop_saved(name)) }

pub fn pull_up(plot: Plot) {
  if @pollen_plot == plot { drop_pollen() }
  @saved.change(it => it.bed.pull_up(plot))
}

pub fn set_bagged(plot: Plot, is_bagged: Bool) {
  @saved.change(it => it.bed.set_bagged(plot, is_bagged))
}

pub fn take_pollen(plot: Plot) { @pollen_plot = plot }

pub fn drop_pollen() { @pollen_plot = none }

pub fn dust(to: Plot) {
  from = @pollen_plot else return
  @saved.change(it => it.bed.dust(from, to))
  drop_pollen()
}

// Returns the ears that were brought in.
pub fn harvest() -> List<Ear> {
  drop_pollen()
  @saved.change(it => {
    crop = it.crop()
    it.harvest()
    crop
  })
}

pub fn brush_off(from: Plot, to: Plot) { @saved.change(it => it.bed.brush_off(from, to)) }
