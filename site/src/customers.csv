name,plan,price,seats,billing,renews_in_days,guaranteed_for_days,features
Alder Street Bakery,classic,35,3,monthly,12,,guests
Bramble & Finch,classic,25,2,monthly,20,200,guests
Cobalt Tattoo,classic,35,4,yearly,140,,guests custom_domain
Driftwood Kayaks,classic,35,5,monthly,3,,guests
Elm Row Choir,classic,19,4,yearly,95,,
Foxglove Florists,classic,35,2,monthly,25,,custom_domain
Gannet Robotics,classic,45,4,monthly,15,,api
Halcyon Yoga,classic,35,1,monthly,9,,
Inkwell Press,classic,45,8,monthly,18,240,guests custom_domain
Juniper Dental,classic,55,12,monthly,11,,guests
Kestrel Surveying,classic,55,9,monthly,22,300,guests api
Lantern Theatre,classic,45,14,yearly,180,,guests custom_domain
Marlow Architects,classic,55,18,monthly,2,,guests api
Nightjar Games,classic,55,11,monthly,14,120,api
Oxbow Brewing,classic,55,7,yearly,250,,guests
Pelican Freight,classic,55,22,monthly,17,,api single_sign_on
Quince Catering,classic,45,6,yearly,110,365,guests
Riverbend Schools,classic,39,48,yearly,210,,guests custom_domain
Saltmarsh Vets,classic_plus,95,16,monthly,10,,guests phone_support
Tamarack Legal,classic_plus,119,20,yearly,160,330,audit_log phone_support
Umber Studio,classic_plus,95,10,monthly,24,,guests api custom_domain
Verity Accountants,classic_plus,119,24,monthly,13,,single_sign_on audit_log
Wren Health,classic_plus,149,60,yearly,120,400,single_sign_on audit_log phone_support
Yarrow Labs,classic_plus,149,35,monthly,19,,api single_sign_on
Zephyr Cycles,classic_plus,95,13,yearly,290,,api phone_support
Atlas Removals,classic_plus,149,44,monthly,4,,guests single_sign_on
Beacon Credit Union,classic_plus,149,85,yearly,225,,single_sign_on audit_log phone_support
Cinder Foundry,classic_plus,119,30,monthly,21,180,api audit_log
Dunmore County,classic_plus,149,140,yearly,150,270,single_sign_on audit_log phone_support
Ember Insurance,classic_plus,149,52,monthly,16,,api single_sign_on audit_log
Fern the Illustrator,solo,9,1,monthly,23,,custom_domain
Gus Repairs Clocks,solo,9,1,yearly,130,310,
Hollis Tutoring,solo,12,1,monthly,11,,guests
Ivy Translates,solo,12,1,monthly,26,,api
