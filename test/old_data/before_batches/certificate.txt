{"box":"gone","storeroom":"cellar","destroyed_at":"2027-01-09T06:40:46.942Z","signatures":[{"name":"fay","role":{"approver":"finance"},"at":"2027-01-09T06:40:46.941Z"},{"name":"cora","role":"counsel","at":"2027-01-09T06:40:46.941Z"},{"name":"walt","role":"witness","at":"2027-01-09T06:40:46.942Z"},{"name":"wanda","role":"witness","at":"2027-01-09T06:40:46.942Z"}],"files":[{"code":"gone-0","description":{"title":"Invoices","department":"finance","subjects":["Acme"],"first_date":"2010-01-01","last_date":"2010-12-31","schedule":"invoices"},"schedule":{"title":"Invoices","period":{"years":7},"start":"last_date"},"retention":{"through":"2017-12-31"}}]}
