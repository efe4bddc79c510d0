// What's kept in the browser between visits.
import storage
import ./rules/house { House }
import ./rules/logbook { Logbook, Score }
import ./rules/play { Award }

live saved = storage.slot("logbook", Logbook(), shows_notice: false)
pub live has_save_failed = @saved.has_failed

pub fn best_in(house: House) -> Score? { @saved.value.best.get(house) }

pub fn latest_house() -> House { @saved.value.latest_house }

pub fn note_score(award: Award) { @saved.change(it => it.enter(award.house, award.score)) }

pub fn note_visit(house: House) { @saved.change(it => it.latest_house = house) }
