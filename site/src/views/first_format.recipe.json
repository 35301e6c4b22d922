{"name":"Stock","examples":[{"role":"header","text":"ACME STOCK LIST       PAGE 1"},{"role":"heading","text":"DEPOT: NORTH"},{"role":"detail","text":"A-1   BOLT           1,200"},{"role":"wrap","text":"      BRASS"}],"layouts":[["heading",{"columns":[{"start":0,"name":"","kind":"left_out"},{"start":6,"name":"Depot","kind":"text"}]}],["detail",{"columns":[{"start":0,"name":"","kind":"text"},{"start":6,"name":"","kind":"text"},{"start":18,"name":"","kind":"number"}]}]]}
