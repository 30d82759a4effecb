import ./tunes { Preset }

// The names that tunes get if they want these, with commas between them.
fn names_for(wanted: Str) -> Text {
  names = wanted.split(',').list()
  made = Menu(List.filled_by(names.size, i => ListedTune {
    entry: Entry { title: "{i}", original: Preset.gallop.tune() },
    name: names[i],
  }))

  made.listed.map(item => item.name).join(",")
}

test names_for {
  "Shared tune,Shared tune,Shared tune"   => "Shared tune,Shared tune 2,Shared tune 3"
  "Shared tune 2,Shared tune"             => "Shared tune 2,Shared tune"
  "Shared tune,Shared tune,Shared tune 2" => "Shared tune,Shared tune 3,Shared tune 2"
  "Invention 1,Invention 1,Invention 2"   => "Invention 1,Invention 3,Invention 2"
}
