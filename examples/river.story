character ola
flag has_ticket, crossed, ola_left
counter gold 0..3

scene work
  when gold < 3
  gold += 1

scene buy_ticket
  when gold == 3 and not has_ticket
  gold -= 3
  set has_ticket

scene quarrel
  when not ola_left
  speaks ola
  set ola_left

scene cross_the_river
  when has_ticket
  speaks ola
  set crossed

claim "Ola never speaks after she has left": never ola speaks when ola_left
claim "Nobody crosses without a ticket": always crossed implies has_ticket
