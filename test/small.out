Mon 2027-03-01 00:00  cedar is empty, and starts to install 8.0
Mon 2027-03-01 02:00  cedar joins the 8.0 pool
Mon 2027-03-01 14:00  Bakery leaves birch (7.1) for cedar (8.0), with 2h of its window left
Mon 2027-03-01 15:00  Bakery is online on cedar (8.0)
Mon 2027-03-01 15:00  birch is nearly empty, but Tax Office is frozen from 2027-03-01 to 2027-03-15
Sat 2027-03-06 22:00  Acme leaves ash (7.0) for cedar (8.0), with 6h of its window left
Sun 2027-03-07 00:00  Acme is online on cedar (8.0)
Sun 2027-03-07 00:00  ash is empty, and starts to install 9.0
Sun 2027-03-07 02:00  ash joins the 9.0 pool
Mon 2027-03-08 14:00  Bakery leaves cedar (8.0) for ash (9.0), with 2h of its window left
Mon 2027-03-08 15:00  Bakery is online on ash (9.0)
Sat 2027-03-13 22:00  Acme leaves cedar (8.0) for ash (9.0), with 6h of its window left
Sun 2027-03-14 00:00  Acme is online on ash (9.0)
Tue 2027-03-16 01:00  Tax Office leaves birch (7.1) for cedar (8.0), with 2h of its window left
Tue 2027-03-16 01:30  Tax Office is online on cedar (8.0)
Tue 2027-03-16 01:30  Tax Office leaves cedar (8.0) for ash (9.0), with 1h 30m of its window left
Tue 2027-03-16 02:00  Tax Office is online on ash (9.0)
Tue 2027-03-16 02:00  birch is empty, and starts to install 9.0
Tue 2027-03-16 02:00  cedar is empty, and starts to install 9.0
Tue 2027-03-16 04:00  birch joins the 9.0 pool
Tue 2027-03-16 04:00  cedar joins the 9.0 pool

The campaign finished on Tue 2027-03-16 04:00, after 15d 4h.

Pools:
  version  servers  customers  used  capacity
  9.0            3          3   100       300

Work:
  moves       6 arrived, 0 retreated, 0 canceled
  reinstalls  4 done, 0 failed
  crashes     0
  messages    304 sent, 0 lost, 0 delayed, 0 repeated

Freezes that tied up nearly empty machines:
  customer    freeze                    server  down to    tied up for
  Tax Office  2027-03-01 to 2027-03-15  birch   10 of 100  14d 9h
