// What she has finished, which is saved in the browser.
import storage
import ./rules/block { Block }
import ./rules/pairs { PairsRight }
import ./rules/round { Round }
import ./rules/shift { Refit, Shift }

// The slot's own notice stays away once it's dismissed, so the page draws a warning that can't be.
live saved_shift = storage.slot("shift", Shift(), from_text: Shift.from_saved, shows_notice: false)

pub live shift = @saved_shift.value
pub live is_unsaved = @saved_shift.has_failed
pub live is_unreadable = @saved_shift.is_unreadable

pub fn record_warm_up(right: PairsRight) { @saved_shift.change(it => it.record_warm_up(right)) }

pub fn record(round: Round, block: Block) -> Bool {
  @saved_shift.change(it => it.record(round, block))
}

pub fn refit(request: Refit) -> Bool { @saved_shift.change(it => it.refit(request)) }

pub fn erase() { @saved_shift.set(Shift()) }
