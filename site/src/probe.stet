// The trial announcement, which the panel asks about and the paper highlights.
import ./document
import ./rules/trial { Trial, Verdict }

pub var typed = Trial {}

pub live answer = trial.answer(document.letter, @typed)
pub live verdict: Verdict? = if @answer is :verdict(found) { found } else { none }
pub live contrast = trial.contrast(document.letter, @typed)

pub fn set_route(text: Str) { @typed.route = text }

pub fn set_origin(text: Str) { @typed.origin = text }

pub fn set_day(text: Str) { @typed.day = text }

// Whether the verdict rests on the clause or the item with this number.
pub fn cites(number: Str) -> Bool { @verdict is some(found) and found.citation() == number }
