{"details":{"series":"","title":"","number":"","company":"","prepared_by":""},"rate":"fps_24","picture":{"start":1000,"end":1910},"compositions":[[1,{"title":"Waltz","writers":{"credits":[{"name":"Ada","role":"composer","society":"","share":100.00}]},"publishers":{"credits":[{"name":"Acme","role":"publisher","society":"","share":100.00}]}}],[2,{"title":"Étude","writers":{"credits":[{"name":"Ada","role":"composer","society":"","share":100.00}]},"publishers":{"credits":[{"name":"Acme","role":"publisher","society":"","share":100.00}]}}]],"cues":[[3,{"composition_id":1,"usage":"background_instrumental","span":{"start":1400,"end":1630},"query":{"confirmed":{"start":1400,"end":1600},"recuts":[{"kind":"insert","span":{"start":1450,"end":1480},"note":""}]}}],[4,{"composition_id":2,"usage":"background_instrumental","span":{"start":1720,"end":1720},"query":{"confirmed":{"start":1730,"end":1830},"recuts":[{"kind":"trim","span":{"start":1720,"end":1840},"note":""}]}}]],"recuts":[{"kind":"insert","span":{"start":1450,"end":1480},"note":""},{"kind":"trim","span":{"start":1720,"end":1840},"note":""}],"next_id":5}
