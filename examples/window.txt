              my window
the long grey    window
               and all the rain behind it


the nurse
        walks by
                and hums
