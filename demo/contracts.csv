contract,customer,region,signed,quantity,unit_price
C-1001,Juniper,North,2025-01-02,271,$45.00
C-1002,Larch,West,2025-10-29,975,$41.50
C-1003,Ibex,West,2025-04-21,39,$55.00
C-1004,Dunmore,North,2024-02-23,674,$39.00
C-1005,Cobalt,West,2025-01-15,125,$53.50
C-1006,Halden,South,2024-09-09,899,$29.00
C-1007,Garnet,North,2024-04-14,566,$40.50
C-1008,Juniper,North,2024-01-14,265,$45.00
C-1009,Larch,West,2025-02-21,231,$52.00
C-1010,Elm,South,2025-02-02,196,$39.50
C-1011,Cobalt,West,2024-03-14,790,$44.50
C-1012,Cobalt,West,2025-09-24,642,
C-1013,Halden,South,2024-05-15,139,$39.50
C-1014,Acme,North,2024-01-06,902,$34.50
C-1015,Dunmore,North,2024-08-08,802,$36.00
C-1016,Cobalt,West,2024-06-19,903,$41.50
C-1017,Elm,South,2024-07-22,331,$36.50
C-1018,Ibex,West,2025-11-25,907,$41.50
C-1019,Kestrel,South,2024-07-05,219,$38.00
C-1020,Larch,West,2025-01-27,211,$52.00
C-1021,Elm,South,2025-01-04,32,$41.00
C-1022,Garnet,North,2024-05-29,179,$46.50
C-1023,Elm,South,2024-12-05,76,$41.00
C-1024,Elm,South,2025-09-09,847,$29.00
C-1025,Juniper,North,2025-09-02,13,$48.00
C-1026,Kestrel,South,2024-12-12,734,$30.50
C-1027,Birch,South,2024-12-29,327,$36.50
C-1028,Elm,South,2024-11-19,502,$33.50
C-1029,Cobalt,West,2025-04-28,502,$47.50
C-1030,Larch,West,2024-02-28,190,$53.50
C-1031,Elm,South,2024-01-24,971,$27.50
C-1032,Larch,West,2025-02-17,376,$50.50
C-1033,Acme,North,2025-03-04,572,$40.50
C-1034,Fjord,West,2025-08-15,395,$50.50
C-1035,Acme,North,2024-02-17,473,$42.00
C-1036,Larch,West,2025-09-30,195,$53.50
C-1037,Dunmore,North,2024-09-08,131,$46.50
C-1038,Halden,South,2025-06-08,880,$39.50
C-1039,Fjord,West,2025-06-21,924,$41.50
C-1040,Elm,South,2025-04-18,804,$29.00
C-1041,Birch,South,2025-01-11,613,
C-1042,Elm,South,2025-03-19,47,$41.00
C-1043,Birch,South,2024-12-14,223,$38.00
C-1044,Ibex,West,2025-01-06,635,$46.00
C-1045,Cobalt,West,2024-10-09,358,$50.50
C-1046,Larch,West,2024-04-04,568,$47.50
C-1047,Elm,South,2024-11-20,712,$30.50
C-1048,Elm,South,2024-03-21,191,$39.50
C-1049,Kestrel,South,2024-11-12,162,$39.50
C-1050,Halden,South,2024-02-19,175,$39.50
C-1051,Birch,South,2025-06-30,625,$32.00
C-1052,Garnet,North,2024-08-31,42,$48.00
C-1053,Larch,West,2024-12-18,618,$46.00
C-1054,Elm,South,2025-10-28,476,$35.00
C-1055,Garnet,North,2024-02-27,159,$46.50
C-1056,Kestrel,South,2025-05-20,43,$41.00
C-1057,Fjord,West,2024-07-31,868,$43.00
C-1058,Cobalt,West,2025-07-31,759,$44.50
C-1059,Cobalt,West,2025-02-27,655,$46.00
C-1060,Birch,South,2025-03-20,182,$39.50
C-1061,Fjord,West,2024-03-01,162,$53.50
C-1062,Garnet,North,2024-05-24,311,$43.50
C-1063,Halden,South,2025-09-27,954,$27.50
C-1064,Cobalt,West,2025-04-09,544,$47.50
C-1065,Acme,West,2024-11-21,715,$44.50
C-1066,Halden,South,2024-10-25,290,$38.00
C-1067,Halden,South,2024-05-30,423,$35.00
C-1068,Birch,South,2025-06-28,396,$36.50
C-1069,Cobalt,West,2025-05-26,652,$46.00
C-1070,Fjord,West,2024-04-01,194,
C-1071,Halden,South,2025-06-11,288,$38.00
C-1072,Ibex,West,2025-05-29,898,$43.00
C-1073,Fjord,West,2024-12-30,74,$55.00
C-1074,Larch,West,2025-11-10,611,$46.00
C-1075,Acme,North,2024-11-09,787,$37.50
C-1076,Fjord,West,2025-11-15,582,$47.50
C-1077,Elm,South,2025-05-12,865,$29.00
C-1078,Elm,South,2024-10-27,798,$30.50
C-1079,Fjord,West,2024-07-01,675,$46.00
C-1080,Juniper,North,2024-01-12,882,$36.00
C-1081,Halden,South,2024-09-13,570,$33.50
C-1082,Fjord,West,2024-10-07,697,$46.00
C-1083,Halden,South,2025-05-27,305,$36.50
C-1084,Kestrel,South,2024-12-31,699,$32.00
C-1085,Fjord,West,2025-10-21,290,$52.00
C-1086,Fjord,West,2025-02-22,765,$44.50
C-1087,Fjord,West,2024-06-25,954,$41.50
C-1088,Larch,West,2025-01-08,470,$49.00
C-1089,Fjord,West,2024-05-25,540,$47.50
C-1090,Ibex,West,2024-07-22,180,$53.50
C-1091,Fjord,West,2025-05-03,969,$41.50
C-1092,Elm,South,2024-03-21,718,$30.50
C-1093,Larch,West,2025-03-02,696,$46.00
C-1094,Cobalt,West,2025-08-17,641,$46.00
C-1095,Ibex,West,2025-03-06,691,$46.00
C-1096,Elm,South,2025-07-20,648,$32.00
C-1097,Kestrel,South,2024-01-29,287,$38.00
C-1098,Dunmore,North,2025-08-23,173,$46.50
C-1099,Halden,South,2025-10-27,649,
C-1100,Cobalt,West,2024-07-03,234,$52.00
C-1101,Kestrel,South,2024-02-12,745,$30.50
C-1102,Halden,South,2024-06-18,140,$32.00
C-1103,Acme,North,2024-05-16,923,$34.50
C-1104,Birch,South,2024-07-04,334,$36.50
C-1105,Halden,South,2025-07-15,208,$38.00
C-1106,Acme,North,2025-04-21,435,$42.00
C-1107,Fjord,West,2025-11-09,399,$50.50
C-1108,Juniper,North,2025-08-27,83,$48.00
C-1109,Dunmore,North,2025-01-17,253,$45.00
C-1110,Acme,North,2025-02-19,368,$43.50
C-1111,Elm,South,2025-02-23,886,$29.00
C-1112,Birch,South,2025-07-14,715,$30.50
C-1113,Fjord,West,2024-02-06,997,$41.50
C-1114,Ibex,West,2024-11-04,638,$46.00
C-1115,Birch,South,2025-07-12,312,$36.50
C-1116,Ibex,West,2025-08-17,357,$50.50
C-1117,Elm,South,2024-12-26,991,$27.50
C-1118,Cobalt,West,2025-02-23,439,$49.00
C-1119,Juniper,North,2025-07-05,667,$39.00
C-1120,Fjord,West,2024-05-25,488,$49.00
C-1121,Cobalt,West,2025-01-26,620,$46.00
C-1122,Juniper,North,2024-07-22,498,$42.00
C-1123,Cobalt,West,2024-04-03,633,$46.00
C-1124,Fjord,West,2025-11-08,850,$43.00
C-1125,Acme,North,2024-04-20,401,$42.00
C-1126,Fjord,West,2025-09-21,589,$47.50
C-1127,Ibex,West,2024-11-29,154,$53.50
C-1128,Kestrel,South,2025-07-31,907,
C-1129,Garnet,North,2025-03-18,449,$42.00
C-1130,Dunmore,North,2024-10-25,515,$40.50
C-1131,Halden,South,2025-01-23,735,$30.50
C-1132,Garnet,North,2024-06-11,994,$34.50
C-1133,Juniper,North,2024-09-23,618,$39.00
C-1134,Larch,West,2025-05-23,318,$50.50
C-1135,Elm,South,2024-01-21,435,$35.00
C-1136,Fjord,West,2024-11-10,977,$41.50
C-1137,Halden,South,2024-10-20,961,$27.50
C-1138,Cobalt,West,2024-01-25,498,$49.00
C-1139,Birch,South,2025-09-28,685,$32.00
C-1140,Halden,South,2024-10-27,261,$38.00
C-1141,Acme,North,2024-05-19,810,$36.00
C-1142,Garnet,North,2025-05-06,23,$48.00
C-1143,Ibex,West,2024-10-07,583,$47.50
C-1144,Dunmore,North,2025-04-30,967,$34.50
C-1145,Acme,North,2025-05-16,261,$45.00
C-1146,Elm,South,2024-06-07,874,$29.00
C-1147,Larch,West,2024-10-27,302,$50.50
C-1148,Halden,South,2025-05-01,632,$32.00
C-1149,Ibex,West,2025-09-10,670,$46.00
C-1150,Larch,West,2024-05-01,926,$41.50
