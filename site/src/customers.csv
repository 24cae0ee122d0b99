name,plan,price,seats,billing,renews_in_days,guaranteed_for_days,features
Alder Street Bakery,Classic,35,3,monthly,12,,Guest access
Bramble & Finch,Classic,25,2,monthly,20,200,Guest access
Cobalt Tattoo,Classic,35,4,yearly,140,,Guest access;Custom domain
Driftwood Kayaks,Classic,35,5,monthly,3,,Guest access
Elm Row Choir,Classic,19,4,yearly,95,,
Foxglove Florists,Classic,35,2,monthly,25,,Custom domain
Gannet Robotics,Classic,45,4,monthly,15,,API access
Halcyon Yoga,Classic,35,1,monthly,9,,
Inkwell Press,Classic,45,8,monthly,18,240,Guest access;Custom domain
Juniper Dental,Classic,55,12,monthly,11,,Guest access
Kestrel Surveying,Classic,55,9,monthly,22,300,Guest access;API access
Lantern Theatre,Classic,45,14,yearly,180,,Guest access;Custom domain
Marlow Architects,Classic,55,18,monthly,2,,Guest access;API access
Nightjar Games,Classic,55,11,monthly,14,120,API access
Oxbow Brewing,Classic,55,7,yearly,250,,Guest access
Pelican Freight,Classic,55,22,monthly,17,,API access;Single sign-on
Quince Catering,Classic,45,6,yearly,110,365,Guest access
Riverbend Schools,Classic,39,48,yearly,210,,Guest access;Custom domain
Saltmarsh Vets,Classic Plus,95,16,monthly,10,,Guest access;Phone support
Tamarack Legal,Classic Plus,119,20,yearly,160,330,Audit log;Phone support
Umber Studio,Classic Plus,95,10,monthly,24,,Guest access;API access;Custom domain
Verity Accountants,Classic Plus,119,24,monthly,13,,Single sign-on;Audit log
Wren Health,Classic Plus,149,60,yearly,120,400,Single sign-on;Audit log;Phone support
Yarrow Labs,Classic Plus,149,35,monthly,19,,API access;Single sign-on
Zephyr Cycles,Classic Plus,95,13,yearly,290,,API access;Phone support
Atlas Removals,Classic Plus,149,44,monthly,4,,Guest access;Single sign-on
Beacon Credit Union,Classic Plus,149,85,yearly,225,,Single sign-on;Audit log;Phone support
Cinder Foundry,Classic Plus,119,30,monthly,21,180,API access;Audit log
Dunmore County,Classic Plus,149,140,yearly,150,270,Single sign-on;Audit log;Phone support
Ember Insurance,Classic Plus,149,52,monthly,16,,API access;Single sign-on;Audit log
Fern the Illustrator,Solo,9,1,monthly,23,,Custom domain
Gus Repairs Clocks,Solo,9,1,yearly,130,310,
Hollis Tutoring,Solo,12,1,monthly,11,,Guest access
Ivy Translates,Solo,12,1,monthly,26,,API access
