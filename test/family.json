{"gathering":{"party":{"parents":"Rose and Walter","anniversary":"2044-06-14","siblings":["Ann","Ben","Cy","Di"],"dates":["2044-06-04","2044-06-11","2044-06-18","2044-06-25"],"ideas":[{"name":"Cake and old photos","picture":"cake","place":"Our parents’ town","cost":120,"tasks":[{"job":"cake","hours":3,"hire":60},{"job":"slideshow","hours":4}]},{"name":"Picnic in the park","picture":"picnic","place":"Our parents’ town","cost":350,"tasks":[{"job":"invitations","hours":2},{"job":"cooking","hours":5,"hire":250},{"job":"cake","hours":3,"hire":60},{"job":"cleanup","hours":1}]},{"name":"Garden party","picture":"garden","place":"Our parents’ town","cost":900,"tasks":[{"job":"invitations","hours":3,"hire":90},{"job":"cooking","hours":8,"hire":600},{"job":"decorating","hours":4,"hire":200},{"job":"toast","hours":2},{"job":"cleanup","hours":3,"hire":120}]},{"name":"Dinner in a private room","picture":"dinner","place":"The city","cost":1400,"tasks":[{"job":"bookings","hours":2},{"job":"slideshow","hours":4,"hire":150},{"job":"toast","hours":2}]},{"name":"Weekend at a lake house","picture":"cabin","place":"The lake","cost":2000,"tasks":[{"job":"bookings","hours":3},{"job":"cooking","hours":8,"hire":450},{"job":"cake","hours":3,"hire":60},{"job":"slideshow","hours":4,"hire":150},{"job":"cleanup","hours":2,"hire":120}]},{"name":"Dinner dance with a band","picture":"dance","place":"The city","cost":4800,"tasks":[{"job":"bookings","hours":6,"hire":400},{"job":"invitations","hours":4,"hire":120},{"job":"decorating","hours":5,"hire":350},{"job":"slideshow","hours":4,"hire":150},{"job":"toast","hours":2}]}],"currency":"dollars","hourly_rate":20},"seats":[{"answered":{"lock":"f2877832becbb9aa5f659618b305f50af9df3eae30195e7766afd0f2033bbbf8","answers":{"budget":2000,"hours":20,"wishes":{"Cake and old photos":"maybe","Picnic in the park":"maybe","Garden party":"yes","Dinner in a private room":"maybe","Weekend at a lake house":"maybe","Dinner dance with a band":"maybe"},"dates":{"2044-06-04":"yes","2044-06-11":"yes","2044-06-18":"yes","2044-06-25":"yes"},"trips":{"Our parents’ town":{"fare":0},"The city":{"fare":0},"The lake":{"fare":0}},"jobs":[["bookings","maybe"],["invitations","maybe"],["cooking","maybe"],["cake","maybe"],["decorating","maybe"],["slideshow","maybe"],["toast","maybe"],["cleanup","maybe"]],"votes":[["count_travel",false],["count_work",false],["show_shares",false]]}}},{"answered":{"lock":"d13c072415e8c57fdab02f82c0a181e956097568d6ca2241a90fb5469f83759d","answers":{"budget":2000,"hours":20,"wishes":{"Cake and old photos":"maybe","Picnic in the park":"maybe","Garden party":"yes","Dinner in a private room":"maybe","Weekend at a lake house":"maybe","Dinner dance with a band":"maybe"},"dates":{"2044-06-04":"yes","2044-06-11":"yes","2044-06-18":"yes","2044-06-25":"yes"},"trips":{"Our parents’ town":{"fare":0},"The city":{"fare":0},"The lake":{"fare":0}},"jobs":[["bookings","maybe"],["invitations","maybe"],["cooking","maybe"],["cake","maybe"],["decorating","maybe"],["slideshow","maybe"],["toast","maybe"],["cleanup","maybe"]],"votes":[["count_travel",false],["count_work",false],["show_shares",false]]}}},{"answered":{"lock":"d18e79dcb86c95775572ed71a195c00561496b10df5fc153a40a81ed560c4822","answers":{"budget":240,"hours":20,"wishes":{"Cake and old photos":"maybe","Picnic in the park":"maybe","Garden party":"yes","Dinner in a private room":"maybe","Weekend at a lake house":"maybe","Dinner dance with a band":"maybe"},"dates":{"2044-06-04":"yes","2044-06-11":"yes","2044-06-18":"yes","2044-06-25":"yes"},"trips":{"Our parents’ town":{"fare":0},"The city":{"fare":0},"The lake":{"fare":0}},"jobs":[["bookings","maybe"],["invitations","maybe"],["cooking","maybe"],["cake","maybe"],["decorating","maybe"],["slideshow","maybe"],["toast","maybe"],["cleanup","maybe"]],"votes":[["count_travel",false],["count_work",false],["show_shares",false]]}}},{"answered":{"lock":"758e5a4b81239e5e1b552153abe44ef121c9f81362702d3c22f398485d1265e9","answers":{"budget":2000,"hours":20,"wishes":{"Cake and old photos":"maybe","Picnic in the park":"maybe","Garden party":"yes","Dinner in a private room":"maybe","Weekend at a lake house":"maybe","Dinner dance with a band":"maybe"},"dates":{"2044-06-04":"yes","2044-06-11":"yes","2044-06-18":"yes","2044-06-25":"yes"},"trips":{"Our parents’ town":{"fare":0},"The city":{"fare":0},"The lake":{"fare":0}},"jobs":[["bookings","maybe"],["invitations","maybe"],["cooking","maybe"],["cake","maybe"],["decorating","maybe"],["slideshow","maybe"],["toast","maybe"],["cleanup","maybe"]],"votes":[["count_travel",false],["count_work",false],["show_shares",false]]}}}],"new_words":[],"tie_break":"to_share"}}
