// The channels to choose from, as the command line lists them.
import ./radio { Channel }

pub type ChannelList { pub readonly ascending: List<Channel> } where not ascending.is_empty()

pub ChannelList is Shown {
  fn text(self) -> Text { @ascending.map(channel => "{channel}").join(",") }
}

pub ChannelList is FromText {
  misfit = "must be channel numbers with commas between them, and none twice"

  fn read(text: Str) -> ChannelList? {
    var ascending = List<Channel>()
    for word in text.split(',') { ascending.push(try word.parse_digits(10)) }
    ascending.sort()
    if Set.of(ascending).size < ascending.size { return none }
    ChannelList { ascending }
  }
}
