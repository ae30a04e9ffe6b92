{"box":"gone","storeroom":"cellar","destroyed_at":"2027-01-09T13:12:17.447Z","signatures":[{"name":"fay","role":{"approver":"finance"},"at":"2027-01-09T13:12:17.444Z"},{"name":"cora","role":"counsel","at":"2027-01-09T13:12:17.445Z"},{"name":"walt","role":"witness","at":"2027-01-09T13:12:17.446Z"},{"name":"wanda","role":"witness","at":"2027-01-09T13:12:17.447Z"}],"files":[{"code":"gone","description":{"title":"Site ૧૨","department":"finance","subjects":["Rent"],"first_date":"2010-01-01","last_date":"2010-12-31","schedule":"bills"},"schedule":{"title":"Bills","period":{"years":7},"start":"last_date"},"retention":{"through":"2017-12-31"}}]}
