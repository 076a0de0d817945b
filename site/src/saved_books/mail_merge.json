{"designer":"Ishbel Leask","is_example":true,"catalog":{"patterns":[[1,{"name":"Voe Kep","sizes":["Child","Adult","Large"],"charts":["Peerie star","Crown wheel"]}],[2,{"name":"Gruting Yoke","sizes":["S","M","L","XL"],"charts":["Peerie star","Rowan tree"]}],[3,{"name":"Simmer Dim Hap","sizes":["One size"],"charts":["Old shell"]}]],"editions":[[1,{"title":"Voe Kep","label":"first edition","language":"English","published":"2023-03-14","pieces":[{"part":{"words":1}},{"part":{"chart":"Peerie star"}},{"part":{"chart":"Crown wheel"}}],"sizes":[{"pattern":1,"name":"Child"},{"pattern":1,"name":"Adult"},{"pattern":1,"name":"Large"}]}],[2,{"title":"Voe-Mütze","label":"German edition","language":"German","published":"2023-10-02","pieces":[{"part":{"words":1},"source":1},{"part":{"chart":"Peerie star"},"source":1},{"part":{"chart":"Crown wheel"},"source":1}],"sizes":[{"pattern":1,"name":"Child"},{"pattern":1,"name":"Adult"},{"pattern":1,"name":"Large"}]}],[3,{"title":"Gruting Yoke","label":"first edition","language":"English","published":"2024-02-20","pieces":[{"part":{"words":2}},{"part":{"chart":"Peerie star"},"source":1},{"part":{"chart":"Rowan tree"}}],"sizes":[{"pattern":2,"name":"S"},{"pattern":2,"name":"M"},{"pattern":2,"name":"L"},{"pattern":2,"name":"XL"}]}],[4,{"title":"Simmer Dim Hap","label":"first edition","language":"English","published":"2024-06-21","pieces":[{"part":{"words":3}},{"part":{"chart":"Old shell"}}],"sizes":[{"pattern":3,"name":"One size"}]}],[5,{"title":"Westside Collection","label":"first printing","language":"English","published":"2024-09-28","pieces":[{"part":{"words":1},"source":1},{"part":{"words":2},"source":3},{"part":{"words":3},"source":4},{"part":{"chart":"Peerie star"},"source":1},{"part":{"chart":"Crown wheel"},"source":1},{"part":{"chart":"Rowan tree"},"source":3},{"part":{"chart":"Old shell"},"source":4}],"sizes":[{"pattern":1,"name":"Child"},{"pattern":1,"name":"Adult"},{"pattern":1,"name":"Large"},{"pattern":2,"name":"S"},{"pattern":2,"name":"M"},{"pattern":2,"name":"L"},{"pattern":3,"name":"One size"}]}],[6,{"title":"Voe Kep","label":"second edition","language":"English","published":"2025-04-07","pieces":[{"part":{"words":1},"source":1},{"part":{"chart":"Peerie star"},"source":1},{"part":{"chart":"Crown wheel"},"source":1}],"sizes":[{"pattern":1,"name":"Child"},{"pattern":1,"name":"Adult"},{"pattern":1,"name":"Large"}]}],[7,{"title":"Voe-lue","label":"Norwegian edition","language":"Norwegian","published":"2025-09-15","pieces":[{"part":{"words":1},"source":6},{"part":{"chart":"Peerie star"},"source":6},{"part":{"chart":"Crown wheel"},"source":6}],"sizes":[{"pattern":1,"name":"Child"},{"pattern":1,"name":"Adult"},{"pattern":1,"name":"Large"}]}],[8,{"title":"Westside Collection","label":"reprint","language":"English","published":"2026-03-02","pieces":[{"part":{"words":1},"source":5},{"part":{"words":2},"source":5},{"part":{"words":3},"source":5},{"part":{"chart":"Peerie star"},"source":5},{"part":{"chart":"Crown wheel"},"source":5},{"part":{"chart":"Rowan tree"},"source":5},{"part":{"chart":"Old shell"},"source":5}],"sizes":[{"pattern":1,"name":"Child"},{"pattern":1,"name":"Adult"},{"pattern":1,"name":"Large"},{"pattern":2,"name":"S"},{"pattern":2,"name":"M"},{"pattern":2,"name":"L"},{"pattern":3,"name":"One size"}]}]]},"corrections":[[1,{"part":{"words":1},"sizes":[{"pattern":1,"name":"Adult"},{"pattern":1,"name":"Large"}],"unanswered":[],"guessed":[],"origin":1,"findings":[[6,"is_right"],[7,"is_right"],[8,"is_right"]],"wording":{"place":"Crown, round 1","wrong":"(K10, k2tog) to end. 144 sts.","right":"(K12, k2tog) to end. 156 sts."},"language":"English","translations":{"German":{"place":"Krone, Runde 1","wrong":"(10 M re, 2 M re zus) bis Rd-Ende. 144 M.","right":"(12 M re, 2 M re zus) bis Rd-Ende. 156 M."}},"recorded":"2025-02-11"}],[2,{"part":{"chart":"Peerie star"},"sizes":[],"unanswered":[],"guessed":[],"origin":1,"findings":[[6,"is_right"]],"wording":{"place":"Row 7, stitch 4","wrong":"Moorit","right":"Shetland white"},"language":"English","translations":{},"recorded":"2026-10-19"}],[3,{"part":{"words":2},"sizes":[{"pattern":2,"name":"XL"}],"unanswered":[],"guessed":[],"origin":3,"findings":[],"wording":{"place":"Sleeve cuff","wrong":"Cast on 62 sts.","right":"Cast on 64 sts."},"language":"English","translations":{},"recorded":"2026-11-03"}],[4,{"part":{"words":3},"sizes":[],"unanswered":[],"guessed":[],"origin":4,"findings":[],"wording":{"place":"Border, pick-up round","wrong":"Pick up 108 sts along each side.","right":"Pick up 106 sts along each side."},"language":"English","translations":{},"recorded":"2026-11-24","withdrawal":{"date":"2026-12-14","reason":"I miscounted. The six shells need all 108 stitches."}}]],"buyers":{"morag.tulloch@example.com":{"name":"Morag Tulloch","purchases":[{"edition":1,"format":"download","date":"2023-04-22","slip":[]},{"edition":5,"format":"print","date":"2024-11-06","slip":[]}],"heard":[[{"correction":4},{"date":"2026-11-24","channel":"notice"}]]},"annika.vogel@example.com":{"name":"Annika Vogel","purchases":[{"edition":2,"format":"download","date":"2023-11-07","slip":[]},{"edition":1,"format":"download","date":"2023-04-19","slip":[]}],"heard":[]},"callum.isbister@example.com":{"name":"Callum Isbister","purchases":[{"edition":3,"format":"download","date":"2024-04-05","slip":[]}],"heard":[]},"priya.nair@example.com":{"name":"Priya Nair","purchases":[{"edition":1,"format":"download","date":"2023-04-13","slip":[]}],"heard":[[{"correction":1},{"date":"2025-02-11","channel":"notice"}]]},"solveig.haugen@example.com":{"name":"Solveig Haugen","purchases":[{"edition":7,"format":"download","date":"2025-10-27","slip":[]}],"heard":[]},"hazel.mouat@example.com":{"name":"Hazel Mouat","purchases":[{"edition":4,"format":"download","date":"2024-07-24","slip":[]}],"heard":[[{"correction":4},{"date":"2026-11-24","channel":"notice"}]]},"ruth.okafor@example.com":{"name":"Ruth Okafor","purchases":[{"edition":6,"format":"download","date":"2025-05-10","slip":[]}],"heard":[]},"jonas.brandt@example.com":{"name":"Jonas Brandt","purchases":[{"edition":2,"format":"download","date":"2023-11-07","slip":[]}],"heard":[[{"correction":1},{"date":"2025-02-11","channel":"notice"}],[{"correction":2},{"date":"2026-10-19","channel":"notice"}]]},"elspeth.jamieson@example.com":{"name":"Elspeth Jamieson","purchases":[{"edition":8,"format":"download","date":"2026-04-19","slip":[]}],"heard":[]},"tomoko.sato@example.com":{"name":"Tomoko Sato","purchases":[{"edition":3,"format":"download","date":"2024-03-24","slip":[]},{"edition":4,"format":"download","date":"2024-07-24","slip":[]}],"heard":[[{"correction":2},{"date":"2026-10-19","channel":"notice"}],[{"correction":3},{"date":"2026-11-03","channel":"notice"}]]}},"former_addresses":{},"shelves":[[1,{"bare":0,"slipped":4,"slip":[1]}],[3,{"bare":0,"slipped":9,"slip":[2,3]}],[6,{"bare":20,"slipped":0,"slip":[]}],[8,{"bare":6,"slipped":0,"slip":[]}]],"outbox":{"letters":{"morag.tulloch@example.com":[{"news":{"correction":1},"owned":[1,5],"named":[1,5],"digest":"4c35cee9a4baeb8c","turn":0},{"news":{"correction":2},"owned":[1,5],"named":[1,5],"digest":"38b4b0bd11f78e7c","turn":0},{"news":{"withdrawal":4},"owned":[1,5],"named":[5],"digest":"13ba9397e84313b8","turn":0}],"annika.vogel@example.com":[{"news":{"correction":1},"owned":[2,1],"named":[1,2],"digest":"a4cadcd5fd8229d3","turn":0},{"news":{"correction":2},"owned":[2,1],"named":[1,2],"digest":"38b4b0bd11f78e7c","turn":0}],"callum.isbister@example.com":[{"news":{"correction":2},"owned":[3],"named":[3],"digest":"38b4b0bd11f78e7c","turn":0},{"news":{"correction":3},"owned":[3],"named":[3],"digest":"e3878d3a0d1ab101","turn":0}],"priya.nair@example.com":[{"news":{"correction":2},"owned":[1],"named":[1],"digest":"38b4b0bd11f78e7c","turn":0}],"hazel.mouat@example.com":[{"news":{"withdrawal":4},"owned":[4],"named":[4],"digest":"13ba9397e84313b8","turn":0}],"elspeth.jamieson@example.com":[{"news":{"correction":2},"owned":[8],"named":[8],"digest":"38b4b0bd11f78e7c","turn":0}]},"slips":[]},"products":{}}