// What the page says about a cable. People count sections and joints from 1.

// Cords are told apart by their dyes, which come in this order.
pub type Dye = red | gold | blue | green | white

pub fn dye_of(cord: Int) -> Dye { Dye.all[cord] }
