# Made-up ranges. Use your own team's. Both ends of each are included.
clutch 2                            # the most eggs in a clutch
laying 2 to 4                       # days from one egg to the next
incubation 34 to 37                 # days from laying to hatching
leaving 70 to 90                    # days from hatching to leaving the nest
relaying 10 to 20                   # optional: days from a clutch's last loss to a new egg
first-egg 2026-10-20 to 2026-11-30  # optional: when the first clutch may start
season 2026-10-01 to 2027-04-30     # optional: when entries may be dated
