when,who,what
2026-12-21 07:45,Theo,made his bed
2026-12-21 10:30,Mum,cooked dinner
2026-12-21 13:30,Priya,fed the cat
2026-12-21 18:45,Mum,food shopping
2026-12-22 09:00,Mum,cooked dinner
2026-12-22 11:30,Priya,walked the dog
2026-12-22 12:15,Gran,ironing
2026-12-22 12:30,Theo,recycling
2026-12-22 14:15,Priya,washing up
2026-12-22 16:00,Dad,put the bins out
2026-12-22 16:00,Theo,walked the dog
2026-12-23 07:45,Mum,hoovered
2026-12-23 08:00,Priya,fed the cat
2026-12-23 11:00,Mum,washing up
2026-12-23 14:00,Gran,weeded
2026-12-24 12:00,Gran,ironing
2026-12-24 15:30,Mum,laundry
2026-12-24 15:45,Priya,swept the stairs
2026-12-24 17:30,Priya,folded socks
2026-12-25 12:15,Priya,swept the stairs
2026-12-25 18:30,Gran,weeded
2026-12-25 19:15,Mum,baked bread
2026-12-26 08:30,Mum,washing up
2026-12-26 12:30,Gran,ironing
2026-12-27 07:30,Mum,baked bread
2026-12-27 09:45,Gran,watered the plants
2026-12-27 11:15,Mum,washing up
2026-12-28 10:45,Theo,made his bed
2026-12-28 11:30,Mum,put the bins out
2026-12-28 17:00,Gran,ironing
2026-12-29 08:00,Theo,emptied the dishwasher
2026-12-29 10:00,Priya,fed the cat
2026-12-29 16:15,Gran,fixed the tap
2026-12-29 20:30,Mum,cooked dinner
2026-12-30 07:15,Theo,made his bed
2026-12-30 10:45,Priya,tidied her room
2026-12-30 11:15,Gran,ironing
2026-12-30 20:30,Mum,put the bins out
2026-12-31 09:30,Priya,fed the cat
2026-12-31 13:15,Gran,ironing
2026-12-31 13:15,Mum,washing up
2027-01-01 08:30,Mum,cooked dinner
2027-01-01 10:45,Mum,laundry
2027-01-01 18:30,Priya,swept the stairs
2027-01-02 08:00,Priya,swept the stairs
2027-01-02 11:30,Mum,baked bread
2027-01-02 15:15,Priya,tidied her room
2027-01-02 16:00,Gran,ironing
2027-01-03 10:30,Priya,folded socks
2027-01-03 16:15,Priya,walked the dog
2027-01-03 19:15,Mum,food shopping
