Today's menu
  Bundle   Price  Cost  Customers      Margin
  2 GB      7.00  1.00     58,000  348,000.00
  20 GB    26.00  6.40      9,000  176,400.00
  Rivals                   25,000
  Nothing                  12,000
  Total                   104,000  524,400.00

Best menu
  Bundle   Price  Cost  Customers      Margin
  2 GB      7.00  1.00     40,000  240,000.00
  8 GB     14.00  2.80     43,000  481,600.00  new
  20 GB    30.00  6.40      9,000  212,400.00  was 26.00
  Rivals                        0
  Nothing                  12,000
  Total                   104,000  934,000.00

Who buys what
  Group         Customers  Today       Best menu  Surplus
  Texters          40,000  our 2 GB    our 2 GB      0.20
  Students         25,000  Zip's 6 GB  our 8 GB      1.50  won
  Commuters        18,000  our 2 GB    our 8 GB      3.20  trades up
  Streamers         9,000  our 20 GB   our 20 GB    10.00
  Spare phones     12,000  nothing     nothing       0.00

What keeps each price from rising
  2 GB at 7.00: at 7.50, the margin would fall by 240,000.00.
    Texters (40,000) would buy nothing.
  8 GB at 14.00: at 14.50, the margin would fall by 81,100.00.
    Commuters (18,000) would trade down to our 2 GB.
  20 GB at 30.00: at 30.50, the margin would fall by 212,400.00.
    Streamers (9,000) would switch to Orbit's 30 GB.

The best menu earns 934,000.00, which is 409,600.00 more than today's.
