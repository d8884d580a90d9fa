// What she has finished, which is saved in the browser.
import storage
import ./rules/block { Block }
import ./rules/pairs { PairsRight }
import ./rules/shift { Round, Shift }

live saved_shift = storage.slot("shift", Shift())

pub live shift = @saved_shift.value

pub fn record_warm_up(right: PairsRight) { @saved_shift.change(it => it.record_warm_up(right)) }

pub fn record(round: Round, block: Block) -> Bool {
  @saved_shift.change(it => it.record(round, block))
}

pub fn erase() { @saved_shift.set(Shift()) }
