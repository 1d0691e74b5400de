// Keeps the twelve levels' best results, which are the same in every tab.
import storage
import ./levels { Level }
import ./progress { Progress }

live saved = storage.slot("lattice-wall", Progress {})
pub live progress = @saved.value

pub fn record(level: Level, moves: Size) { @saved.change(it => it.record(level, moves)) }
