{"box":"acme-gone","storeroom":"cellar","destroyed_at":"2027-01-09T02:18:29.124Z","signatures":[{"name":"fay","role":{"approver":"finance"},"at":"2027-01-09T02:18:29.121Z"},{"name":"cora","role":"counsel","at":"2027-01-09T02:18:29.122Z"},{"name":"walt","role":"witness","at":"2027-01-09T02:18:29.123Z"},{"name":"wanda","role":"witness","at":"2027-01-09T02:18:29.124Z"}],"files":[{"code":"acme-gone","description":{"title":"Papers","department":"finance","subjects":["Acme™"],"first_date":"2001-01-01","last_date":"2001-12-31","schedule":"bills"},"schedule":{"title":"Bills","period":{"years":7},"start":"last_date"},"retention":{"through":"2008-12-31"}}]}
{"box":"initech-gone","storeroom":"cellar","destroyed_at":"2027-01-09T02:18:29.137Z","signatures":[{"name":"fay","role":{"approver":"finance"},"at":"2027-01-09T02:18:29.132Z"},{"name":"cora","role":"counsel","at":"2027-01-09T02:18:29.134Z"},{"name":"walt","role":"witness","at":"2027-01-09T02:18:29.136Z"},{"name":"wanda","role":"witness","at":"2027-01-09T02:18:29.137Z"}],"files":[{"code":"initech-gone","description":{"title":"Papers","department":"finance","subjects":["Initech"],"first_date":"2001-01-01","last_date":"2001-12-31","schedule":"bills"},"schedule":{"title":"Bills","period":{"years":7},"start":"last_date"},"retention":{"through":"2008-12-31"}}]}
{"box":"umbrella-gone","storeroom":"cellar","destroyed_at":"2027-01-09T02:18:29.151Z","signatures":[{"name":"fay","role":{"approver":"finance"},"at":"2027-01-09T02:18:29.145Z"},{"name":"cora","role":"counsel","at":"2027-01-09T02:18:29.146Z"},{"name":"walt","role":"witness","at":"2027-01-09T02:18:29.149Z"},{"name":"wanda","role":"witness","at":"2027-01-09T02:18:29.151Z"}],"files":[{"code":"umbrella-gone","description":{"title":"Papers","department":"finance","subjects":["Rent"],"first_date":"2001-01-01","last_date":"2001-12-31","schedule":"bills","matter":"k1"},"schedule":{"title":"Bills","period":{"years":7},"start":"last_date"},"matter_ended_on":"2012-01-01","retention":{"through":"2008-12-31"}}]}
{"box":"globex-gone","storeroom":"cellar","destroyed_at":"2027-01-09T02:18:29.163Z","signatures":[{"name":"fay","role":{"approver":"finance"},"at":"2027-01-09T02:18:29.158Z"},{"name":"cora","role":"counsel","at":"2027-01-09T02:18:29.159Z"},{"name":"walt","role":"witness","at":"2027-01-09T02:18:29.160Z"},{"name":"wanda","role":"witness","at":"2027-01-09T02:18:29.163Z"}],"files":[{"code":"globex-gone","description":{"title":"Papers","department":"finance","subjects":["Globex"],"first_date":"2001-01-01","last_date":"2001-12-31","schedule":"bills"},"schedule":{"title":"Bills","period":{"years":7},"start":"last_date"},"retention":{"through":"2008-12-31"}}]}
