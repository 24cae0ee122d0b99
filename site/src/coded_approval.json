{"stet_version":2,"roster":{"customers":[
{"account":"B1","name":"Moss & Reed","plan":"pro_2019","price":40.00,"seats":3,"features":["csv_exp","wh_out","Sandbox"],"billing":"monthly","renews_on":"2027-03-31"},
{"account":"B2","name":"Kiln Studio","plan":"pro_2019","price":60.00,"seats":2,"features":["csv_exp"],"billing":"monthly","renews_on":"2027-03-10"},
{"account":"B3","name":"Dune Books","plan":"lite_v1","price":10.00,"seats":1,"features":["wh_out"],"billing":"monthly","renews_on":"2027-03-20"}],
"plans":["pro_2019","lite_v1"],"features":["csv_exp","wh_out","Sandbox"],"source":{"file_name":"a.csv","loaded_on":"2027-03-01"}},
"proposal":{"retiring":["pro_2019","lite_v1"],"explanation":"","schedule":{"notice_on":"2027-03-08","notice_days":60,"starts_on":"2027-05-07"},
"plans":[{"id":1,"name":"Growth","price":50.00,"seat_limit":10,"features":["csv_exp"]}],
"moves":[{"id":1,"audience":{"uses_any":[],"uses_none":[]},"plan_id":1,"timing":"at_renewal","guarantees":"hold","discount":0,"discount_months":3}],"exceptions":{}},
"signature":{"name":"Ines","signed_on":"2027-03-01"}}
