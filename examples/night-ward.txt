Night Ward

the trolley
            comes softly
                         down the hall

I am awake                          I am asleep
counting the tiles                  counting the boats
one lamp                            one moon
                                    and the tide
holds on                            lets go

breathe in                    and wait
breathe out slowly               and wait
again                       and here is morning
                                        morning
