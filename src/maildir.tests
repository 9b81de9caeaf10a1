test folder_of {
  "cur/1:2,S"          => some(".")
  "new/1"              => some(".")
  ".Lists.Stet/new/1"  => some(".Lists.Stet")
  "Clients/new/cur/1"  => some("Clients/new")
  "News/tmp/1"         => none
  "News/cur/.hidden"   => none
  "News/cur"           => none
  "News/recur/1"       => none
  "News/dovecot.index" => none
  "policy"             => none
}

expect unique_name("a:b/cur/17.M2.mail,S=9:2,S") == "17.M2.mail,S=9"
