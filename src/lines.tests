// The lines that other tests are made of.
pub fn line(name: Name, mark: Mark) -> Line {
  Line { name_key: key_of(name), name, mark, news: "Some news." }
}

pub fn line_formerly(name: Name, former: Name, mark: Mark = :warmer) -> Line {
  Line { ..line(name, mark), formerly: Former { name_key: key_of(former), name: former } }
}
