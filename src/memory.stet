// What Dad remembers from one night to the next.
import ./story/plot { Ending }
import ./version { Version }

pub data Memory { nights: Size = 0, agreed: Version = Version.book(), endings: Set<Ending> = Set() }
