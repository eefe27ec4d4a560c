// What's wrong with an input file, and where.

pub data Place { file: Text, line: Int }

pub data Mistake { place: Place, message: Text }

pub fn Place.mistake(self, message: Str) -> Mistake { Mistake { place: self, message } }

pub fn Place.describe(self) -> Text { "{@file}:{@line}" }

pub fn Mistake.describe(self) -> Text { "{@place.describe()}: {@message}" }
