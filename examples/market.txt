Today's menu
  Bundle   Price  Cost  Customers      Margin
  2 GB      7.00  1.00     58,000  348,000.00
  20 GB    26.00  6.40      9,000  176,400.00
  Rivals                   25,000
  Nothing                  12,000
  Total                   104,000  524,400.00

Who buys what
  Group         Customers  Today       Surplus
  Texters          40,000  our 2 GB       0.20
  Students         25,000  Zip's 6 GB     0.30
  Commuters        18,000  our 2 GB       3.00
  Streamers         9,000  our 20 GB     14.00
  Spare phones     12,000  nothing        0.00
