{"customers":[{"id":1,"name":"Alder Street Bakery","plan":"classic","price":35.00,"seats":3,"features":["guests"],"billing":"monthly","renews_on":"2027-03-13"},
{"id":2,"name":"Bramble & Finch","plan":"classic","price":25.00,"seats":2,"features":["guests"],"billing":"monthly","renews_on":"2027-03-21","guaranteed_through":"2027-09-17"},
{"id":3,"name":"Cobalt Tattoo","plan":"classic","price":35.00,"seats":4,"features":["guests","custom_domain"],"billing":"yearly","renews_on":"2027-07-19"},
{"id":4,"name":"Driftwood Kayaks","plan":"classic","price":35.00,"seats":5,"features":["guests"],"billing":"monthly","renews_on":"2027-03-04"},
{"id":5,"name":"Elm Row Choir","plan":"classic","price":19.00,"seats":4,"features":[],"billing":"yearly","renews_on":"2027-06-04"},
{"id":6,"name":"Foxglove Florists","plan":"classic","price":35.00,"seats":2,"features":["custom_domain"],"billing":"monthly","renews_on":"2027-03-26"},
{"id":7,"name":"Gannet Robotics","plan":"classic","price":45.00,"seats":4,"features":["api"],"billing":"monthly","renews_on":"2027-03-16"},
{"id":8,"name":"Halcyon Yoga","plan":"classic","price":35.00,"seats":1,"features":[],"billing":"monthly","renews_on":"2027-03-10"},
{"id":9,"name":"Inkwell Press","plan":"classic","price":45.00,"seats":8,"features":["guests","custom_domain"],"billing":"monthly","renews_on":"2027-03-19","guaranteed_through":"2027-10-27"},
{"id":10,"name":"Juniper Dental","plan":"classic","price":55.00,"seats":12,"features":["guests"],"billing":"monthly","renews_on":"2027-03-12"},
{"id":11,"name":"Kestrel Surveying","plan":"classic","price":55.00,"seats":9,"features":["guests","api"],"billing":"monthly","renews_on":"2027-03-23","guaranteed_through":"2027-12-26"},
{"id":12,"name":"Lantern Theatre","plan":"classic","price":45.00,"seats":14,"features":["guests","custom_domain"],"billing":"yearly","renews_on":"2027-08-28"},
{"id":13,"name":"Marlow Architects","plan":"classic","price":55.00,"seats":18,"features":["guests","api"],"billing":"monthly","renews_on":"2027-03-03"},
{"id":14,"name":"Nightjar Games","plan":"classic","price":55.00,"seats":11,"features":["api"],"billing":"monthly","renews_on":"2027-03-15","guaranteed_through":"2027-06-29"},
{"id":15,"name":"Oxbow Brewing","plan":"classic","price":55.00,"seats":7,"features":["guests"],"billing":"yearly","renews_on":"2027-11-06"},
{"id":16,"name":"Pelican Freight","plan":"classic","price":55.00,"seats":22,"features":["api","single_sign_on"],"billing":"monthly","renews_on":"2027-03-18"},
{"id":17,"name":"Quince Catering","plan":"classic","price":45.00,"seats":6,"features":["guests"],"billing":"yearly","renews_on":"2027-06-19","guaranteed_through":"2028-02-29"},
{"id":18,"name":"Riverbend Schools","plan":"classic","price":39.00,"seats":48,"features":["guests","custom_domain"],"billing":"yearly","renews_on":"2027-09-27"},
{"id":19,"name":"Saltmarsh Vets","plan":"classic_plus","price":95.00,"seats":16,"features":["guests","phone_support"],"billing":"monthly","renews_on":"2027-03-11"},
{"id":20,"name":"Tamarack Legal","plan":"classic_plus","price":119.00,"seats":20,"features":["audit_log","phone_support"],"billing":"yearly","renews_on":"2027-08-08","guaranteed_through":"2028-01-25"},
{"id":21,"name":"Umber Studio","plan":"classic_plus","price":95.00,"seats":10,"features":["guests","api","custom_domain"],"billing":"monthly","renews_on":"2027-03-25"},
{"id":22,"name":"Verity Accountants","plan":"classic_plus","price":119.00,"seats":24,"features":["single_sign_on","audit_log"],"billing":"monthly","renews_on":"2027-03-14"},
{"id":23,"name":"Wren Health","plan":"classic_plus","price":149.00,"seats":60,"features":["single_sign_on","audit_log","phone_support"],"billing":"yearly","renews_on":"2027-06-29","guaranteed_through":"2028-04-04"},
{"id":24,"name":"Yarrow Labs","plan":"classic_plus","price":149.00,"seats":35,"features":["api","single_sign_on"],"billing":"monthly","renews_on":"2027-03-20"},
{"id":25,"name":"Zephyr Cycles","plan":"classic_plus","price":95.00,"seats":13,"features":["api","phone_support"],"billing":"yearly","renews_on":"2027-12-16"},
{"id":26,"name":"Atlas Removals","plan":"classic_plus","price":149.00,"seats":44,"features":["guests","single_sign_on"],"billing":"monthly","renews_on":"2027-03-05"},
{"id":27,"name":"Beacon Credit Union","plan":"classic_plus","price":149.00,"seats":85,"features":["single_sign_on","audit_log","phone_support"],"billing":"yearly","renews_on":"2027-10-12"},
{"id":28,"name":"Cinder Foundry","plan":"classic_plus","price":119.00,"seats":30,"features":["api","audit_log"],"billing":"monthly","renews_on":"2027-03-22","guaranteed_through":"2027-08-28"},
{"id":29,"name":"Dunmore County","plan":"classic_plus","price":149.00,"seats":140,"features":["single_sign_on","audit_log","phone_support"],"billing":"yearly","renews_on":"2027-07-29","guaranteed_through":"2027-11-26"},
{"id":30,"name":"Ember Insurance","plan":"classic_plus","price":149.00,"seats":52,"features":["api","single_sign_on","audit_log"],"billing":"monthly","renews_on":"2027-03-17"},
{"id":31,"name":"Fern the Illustrator","plan":"solo","price":9.00,"seats":1,"features":["custom_domain"],"billing":"monthly","renews_on":"2027-03-24"},
{"id":32,"name":"Gus Repairs Clocks","plan":"solo","price":9.00,"seats":1,"features":[],"billing":"yearly","renews_on":"2027-07-09","guaranteed_through":"2028-01-05"},
{"id":33,"name":"Hollis Tutoring","plan":"solo","price":12.00,"seats":1,"features":["guests"],"billing":"monthly","renews_on":"2027-03-12"},
{"id":34,"name":"Ivy Translates","plan":"solo","price":12.00,"seats":1,"features":["api"],"billing":"monthly","renews_on":"2027-03-27"}],
"proposal":{"retiring":["classic","classic_plus"],"explanation":"Looking after fewer plans lets us spend more time on the product itself.","schedule":{"notice_on":"2027-03-08","notice_days":60,"starts_on":"2027-05-07"},"plans":[{"id":1,"name":"Starter","price":29.00,"seat_limit":5,"features":["guests"]},
{"id":2,"name":"Team","price":69.00,"seat_limit":25,"features":["guests","api","custom_domain"]},
{"id":3,"name":"Business","price":189.00,"seat_limit":100,"features":["guests","api","custom_domain","single_sign_on","audit_log"]}],"moves":[{"id":1,"audience":{"max_seats":5,"uses_any":[],"uses_none":["api"]},"plan_id":1,"timing":"at_renewal","guarantees":"hold","discount":0,"discount_months":3},
{"id":2,"audience":{"min_seats":6,"max_seats":25,"uses_any":[],"uses_none":[]},"plan_id":2,"timing":"at_start","guarantees":"hold","discount":25,"discount_months":3},
{"id":3,"audience":{"uses_any":["single_sign_on","audit_log"],"uses_none":[]},"plan_id":3,"timing":"at_renewal","guarantees":"hold","discount":20,"discount_months":6}],"exceptions":[[7,{"assign":2}],[16,{"assign":3}],[20,{"assign":3}],[22,{"assign":3}],[18,{"exempt":"A school"}],[29,{"exempt":"A public contract"}]]},
"signature":{"name":"Ines","signed_on":"2027-03-01"}}
