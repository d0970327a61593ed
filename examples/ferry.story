# Ola runs the ferry across the Vistula. She leaves for Gdańsk if the player lets her down.

character ola, marek
flag met_ola, has_ticket, has_letter, crossed, ola_left
counter trust 0..2
counter złoty 0..3 = 2

scene meet_ola
  when not met_ola
  speaks ola
  set met_ola
  trust += 1

scene mend_the_nets
  when met_ola and not ola_left and not crossed
  speaks ola
  trust += 1 if trust < 2
  złoty += 1 if złoty < 3

scene buy_ticket
  when złoty >= 2 and not has_ticket and not crossed
  speaks marek
  złoty -= 2
  set has_ticket

scene take_the_letter
  when trust == 2 and not ola_left and not has_letter
  speaks ola
  set has_letter

scene sell_the_letter
  when has_letter and not crossed
  speaks marek, ola
  clear has_letter
  trust = 0
  set ola_left

scene cross_the_river
  when has_ticket
  speaks ola    # The writer forgot that she may be gone.
  clear has_ticket
  set crossed

claim "Ola never speaks after she has left": never ola speaks when ola_left
claim "The letter comes from Ola": always has_letter implies met_ola
claim "Nobody keeps a ticket after crossing": never crossed and has_ticket
