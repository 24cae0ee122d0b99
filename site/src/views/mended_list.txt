May 10, 2027|Halcyon Yoga|Classic → Starter|$35|$29 from May 10, 2027|1
May 11, 2027|Saltmarsh Vets|Classic Plus → Team|$95|$51.75 from May 11, 2027, $69 from Aug 11, 2027|8
May 12, 2027|Juniper Dental|Classic → Team|$55|$51.75 from May 12, 2027, $69 from Aug 12, 2027|5
May 13, 2027|Alder Street Bakery|Classic → Starter|$35|$29 from May 13, 2027|1
May 14, 2027|Verity Accountants|Classic Plus → Business|$119|$151.20 from May 14, 2027, $189 from Nov 14, 2027|7
May 15, 2027|Nightjar Games|Classic → Team|$55|$51.75 from Jun 30, 2027, $69 from Sep 30, 2027|6
May 16, 2027|Gannet Robotics|Classic → Team|$45|$51.75 from May 16, 2027, $69 from Aug 16, 2027|5
May 17, 2027|Ember Insurance|Classic Plus → Business|$149|$151.20 from May 17, 2027, $189 from Nov 17, 2027|7
May 18, 2027|Pelican Freight|Classic → Business|$55|$151.20 from May 18, 2027, $189 from Nov 18, 2027|7
May 19, 2027|Inkwell Press|Classic → Team|$45|$51.75 from Oct 28, 2027, $69 from Jan 28, 2028|6
May 20, 2027|Yarrow Labs|Classic Plus → Business|$149|$151.20 from May 20, 2027, $189 from Nov 20, 2027|7
May 21, 2027|Bramble & Finch|Classic → Starter|$25|$29 from Sep 18, 2027|2
May 22, 2027|Cinder Foundry|Classic Plus → Business|$119|$151.20 from Aug 29, 2027, $189 from Feb 29, 2028|12
May 23, 2027|Kestrel Surveying|Classic → Team|$55|$51.75 from Dec 27, 2027, $69 from Mar 27, 2028|6
May 25, 2027|Umber Studio|Classic Plus → Team|$95|$51.75 from May 25, 2027, $69 from Aug 25, 2027|10
May 26, 2027|Foxglove Florists|Classic → Starter|$35|$29 from May 26, 2027|3
Jun 3, 2027|Marlow Architects|Classic → Team|$55|$51.75 from Jun 3, 2027, $69 from Sep 3, 2027|5
Jun 4, 2027|Driftwood Kayaks|Classic → Starter|$35|$29 from Jun 4, 2027|1
Jun 4, 2027|Elm Row Choir|Classic → Starter|$19|$29 from Jun 4, 2027|4
Jun 5, 2027|Atlas Removals|Classic Plus → Business|$149|$151.20 from Jun 5, 2027, $189 from Dec 5, 2027|7
Jun 19, 2027|Quince Catering|Classic → Team|$45|$51.75 from Mar 1, 2028, $69 from Jun 1, 2028|6
Jun 29, 2027|Wren Health|Classic Plus → Business|$149|$151.20 from Apr 5, 2028, $189 from Oct 5, 2028|9
Jul 19, 2027|Cobalt Tattoo|Classic → Starter|$35|$29 from Jul 19, 2027|3
Aug 8, 2027|Tamarack Legal|Classic Plus → Business|$119|$151.20 from Jan 26, 2028, $189 from Jul 26, 2028|9
Aug 28, 2027|Lantern Theatre|Classic → Team|$45|$51.75 from Aug 28, 2027, $69 from Nov 28, 2027|5
Oct 12, 2027|Beacon Credit Union|Classic Plus → Business|$149|$151.20 from Oct 12, 2027, $189 from Apr 12, 2028|11
Nov 6, 2027|Oxbow Brewing|Classic → Team|$55|$51.75 from Nov 6, 2027, $69 from Feb 6, 2028|5
Dec 16, 2027|Zephyr Cycles|Classic Plus → Team|$95|$51.75 from Dec 16, 2027, $69 from Mar 16, 2028|8
