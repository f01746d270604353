// What a draft fails with if it can't be finished yet. The reason is worded for its form to show.

pub data Unfinished { reason: Text }
