// The poems that several suites use, and what some of them print.

pub const aligned = "morning       a\ni             waited\n"

pub const three_stairs = """
  The nurse comes in
                      with the morning light
                                          and a paper cup.
  I had been dreaming
                      of my father's boat
                                          and its red sail.
  Drink, she says,
                      and I do,
                                          the whole grey sea.

  """

pub const night_ward: [u8] = embed "../../examples/night-ward.txt"

pub const two_voices = """
  I count the drips         I count the miles
  each a small clock        each a white line
  I will not ask            I will not say

  the lamp is low           the road is wet
  a trolley passes          one lorry passes
  someone is singing        nobody sings

  come soon                 nearly there
  my door is open           your light is on
  I am awake                so am I

  """

pub const two_voices_on_cards = """
  I count the drips    I count the miles
  each a small clock   each a white line
  I will not ask       I will not say
  \u{c}the lamp is low      the road is wet
  a trolley passes     one lorry passes
  someone is singing   nobody sings
  \u{c}come soon            nearly there
  my door is open      your light is on
  I am awake           so am I

  """

pub const two_voices_told = """
  poemfit: the poem is on 3 cards:
    card 1: lines 1-3
    card 2: lines 5-7; cuts voices-1
    card 3: lines 9-11; cuts voices-1

  """
