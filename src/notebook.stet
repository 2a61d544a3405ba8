// What a reader keeps to themselves. It's all in one private row, since a row's key isn't hidden,
// and a row for each rating would show which books they'd rated.
import ./shop { Rating }

pub data Notebook { ratings: Map<Text, Rating> = Map() }  // by book
