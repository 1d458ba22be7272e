Today's menu
  Bundle   Price  Cost  Customers      Margin
  2 GB      7.00  1.00     58,000  348,000.00
  20 GB    26.00  6.40      9,000  176,400.00
  Rivals                   25,000
  Nothing                  12,000
  Total                   104,000  524,400.00

Best menu
  Bundle   Price  Cost  Customers      Margin
  2 GB      6.50  1.00     40,000  220,000.00  was 7.00
  8 GB     13.00  2.80     43,000  438,600.00  new
  20 GB    29.00  6.40      9,000  203,400.00  was 26.00
  Rivals                        0
  Nothing                  12,000
  Total                   104,000  862,000.00

Who buys what
  Group         Customers  Today       Best menu  Surplus
  Texters          40,000  our 2 GB    our 2 GB      0.70
  Students         25,000  Zip's 6 GB  our 8 GB      2.50  won
  Commuters        18,000  our 2 GB    our 8 GB      4.20  trades up
  Streamers         9,000  our 20 GB   our 20 GB    11.00
  Spare phones     12,000  nothing     nothing       0.00

Margin in each scenario
  Scenario       Chance       Today   Best menu        Gain
  Estimate          60%  524,400.00  862,000.00  337,600.00
  Tight budgets     25%  284,400.00  862,000.00  577,600.00
  Price war         15%  416,400.00  862,000.00  445,600.00
  Expected         100%  448,200.00  862,000.00  413,800.00

Who buys what in each scenario
  Group         Estimate   Tight budgets  Price war
  Texters       our 2 GB   our 2 GB       our 2 GB
  Students      our 8 GB   our 8 GB       our 8 GB
  Commuters     our 8 GB   our 8 GB       our 8 GB
  Streamers     our 20 GB  our 20 GB      our 20 GB
  Spare phones  nothing    nothing        nothing

What keeps each price from rising
  2 GB at 6.50: at 7.00, the expected margin would fall by 40,000.00.
    Tight budgets: Texters (40,000) would buy nothing.
  8 GB at 13.00: at 13.50, the expected margin would fall by 30,790.00.
    Tight budgets: Commuters (18,000) would trade down to our 2 GB.
    Price war: Commuters (18,000) would switch to Zip's 6 GB.
  20 GB at 29.00: at 29.50, the expected margin would fall by 26,685.00.
    Price war: Streamers (9,000) would switch to Orbit's 30 GB.

The best menu earns an expected 862,000.00, which is 413,800.00 more than today's.
