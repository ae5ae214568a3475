// What comes out of a workshop when it's changed, for the hall to deliver.
import ./endings { News }

// Stands for one connection, and is never used again.
pub type ClientId = distinct Int

pub data Letter { to: ClientId, text: Text }

pub data Mail { letters: List<Letter> = [], for_endings: List<News> = [] }
