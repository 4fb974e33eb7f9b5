# A small campus, with one of everything.
contact hostmaster@example.edu
ttl 3600

# The network office's zones, each with its name servers
zone        example.edu         public   ns1.example.edu  ns.example.net
zone        192.0.2.0/24        public   ns1.example.edu  ns.example.net
zone        2001:db8::/32       public   ns1.example.edu  ns.example.net
zone        10.0.0.0/8          private  ns1.example.edu

# Departments that run their own
department  cs.example.edu      public   ns.cs.example.edu  ns1.example.edu
department  192.0.2.64/26       public   ns.cs.example.edu

host   ns1.example.edu          public   192.0.2.1  2001:db8::1
host   web.example.edu          public   192.0.2.10  10.0.0.10
host   mx.example.edu           public   192.0.2.25
host   payroll.example.edu      private  192.0.2.20
host   printer.example.edu      private  10.0.5.7=00:1b:21:0a:0b:0c
host   ns.cs.example.edu        public   192.0.2.65

alias  www.example.edu          public   web.example.edu
alias  pay.example.edu          private  payroll.example.edu
alias  lms.example.edu          public   campus.hosting.example.net

# MX, SRV and TXT records
mail     example.edu                   public   10 mx.example.edu
mail     example.edu                   public   20 mx.example.net
service  _submission._tcp.example.edu  public   0 1 587 mx.example.edu
service  _ldap._tcp.example.edu        private  0 100 389 pay.example.edu
text     example.edu                   public   "v=spf1 mx ip4:192.0.2.0/24 -all"
text     s1._domainkey.example.edu     public   "v=DKIM1; k=ed25519; p=11qYAYKxCrfVS/7TyWQHOg7hcvPapiMlrwIaaPcHURo="
