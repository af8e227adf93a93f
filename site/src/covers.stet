// What's open over the house.
pub type Cover = help | album

pub var cover: Cover? = none

pub fn open(cover: Cover) { @cover = cover }
pub fn uncover() { @cover = none }
