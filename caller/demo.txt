    610 ms  feed sensor blocked
   1510 ms  print sensor blocked
   2095 ms  feed sensor clear
   2310 ms  spur sensor blocked
   2995 ms  print sensor clear
   3795 ms  spur sensor clear
   3835 ms  spur sensor blocked
   5320 ms  spur sensor clear
   7135 ms  print sensor blocked
   8285 ms  exit sensor blocked
   8620 ms  print sensor clear
   9770 ms  exit sensor clear
The driver says: printed.
  10580 ms  feed sensor blocked
  11480 ms  print sensor blocked
  12065 ms  feed sensor clear
  12280 ms  spur sensor blocked
  12965 ms  print sensor clear
  13765 ms  spur sensor clear
  13805 ms  spur sensor blocked
The driver says: jam.
Sheet 1 crumpled at 14418 ms.
Open the top door.
Open the rear door.
  17316 ms  spur sensor clear
  17925 ms  feed sensor blocked
  18825 ms  print sensor blocked
  19610 ms  feed sensor clear
  19975 ms  exit sensor blocked
  20510 ms  print sensor clear
  21660 ms  exit sensor clear
The driver says: double feed.
Sheet 0 is in the output tray, turned over.
Sheet 2 is in the output tray.
Sheet 3 is in the output tray.
