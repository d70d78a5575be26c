import ./samples { parsed }

fn secrets_of(entries: [Str], secret: [List<u8>] = [], exempt: [List<u8>] = []) -> Secrets {
  find([parsed(entries)], Overrides { secret, exempt })
}

fn is_secret(entry: Str) -> Bool { not secrets_of([entry]).variables.is_empty() }

test "a secret is known by its name" {
  name = each(
    "OPENAI_API_KEY",
    "AWS_SECRET_ACCESS_KEY",
    "GH_TOKEN",
    "PGPASSWORD",
    "MYSQL_PWD",
    "SSHPASS",
    "db_pass",
    "APIKEY2",
    "BW_SESSION",
    "npm_config__authToken",
    "SENTRY_DSN",
    "TOKEN_FILE",
  )
  expect is_secret("{name}=x")
}

test "or by its value" {
  value = each(
    "postgres://ada:pa/ss@db/thesis",
    "https://abc123@github.com/a",
    "ghp_abc",
    "sk-abc",
    "host=db password=x",
    "-----BEGIN RSA",
    "https://a.example https://b:c@d.example",
  )
  expect is_secret("THING={value}")
}

test "ordinary variables aren't secret" {
  entry = each(
    "PATH=/usr/bin",
    "PWD=/home/ada",
    "OLDPWD=/home",
    "GIT_AUTHOR_NAME=Ada",
    "KEYBOARD=de",
    "TOKENIZERS_PARALLELISM=false",
    "PASSWORD_STORE_DIR=/home/ada",
    "DESKTOP_SESSION=ubuntu",
    "REGISTRY=https://npm.example/@lab",
    "EMAIL=ada@lab.example",
    "EMPTY=",
  )
  expect not is_secret(entry)
}

test "she can name more" {
  expect secrets_of(["LAB=x", "A=y"], secret: ["LAB".bytes]).variables.map(each => each.name)
    == ["LAB".bytes]
}

test "she can exempt a name, exactly as it's spelled" {
  value = each("100000", "hf_abcdef")
  entries: List<Text> = ["MAX_TOKENS={value}", "max_tokens={value}", "MAX_TOKENS2={value}"]
  expect secrets_of(entries, exempt: ["MAX_TOKENS".bytes]).variables.map(each => each.name)
    == ["max_tokens".bytes, "MAX_TOKENS2".bytes]
}

fn stays_secret(value: Str, beside: Str) -> Bool {
  secrets_of(["SORT_KEY={value}", beside], exempt: ["SORT_KEY".bytes]).variables
    .any(each => each.name == "SORT_KEY".bytes)
}

test "an exempt variable stays secret if it holds one that's too short to mask" {
  expect stays_secret(
    each("1234", "by-1234", "pin1234", "1234:x", "12345,1234"),
    each("PIN=1234", "PIN=1234\n"),
  )
  expect stays_secret("ada:a-b!", "PW=a-b!")
}

test "but not if that's only part of a longer number or word" {
  expect not stays_secret("100000", each("USE_AUTH=1", "MIN_TOKENS=10", "PIN=00", "PW="))
  expect not stays_secret("by-nose", "USE_AUTH=no")
}

test "an argument sets a variable if its name is in capitals, or she has named it" {
  given = Overrides { secret: ["lab".bytes] }
  expect assignment("API_KEY2=a=b", given)?.get("API_KEY2") == "a=b".bytes
  expect assignment("KEY=x make all", given)?.get("KEY") == "x".bytes
  expect assignment("lab=x y", given)?.get("lab") == "x y".bytes
  expect assignment(each("sort_key=date", "--KEY=x", "KEY", "=x", ""), given) is none
}

test "a secret's value is masked wherever it is, unless it's very short" {
  secrets = secrets_of(["PW=hunter2", "KEY=hunter2-long", "USE_AUTH=1"])
  expect secrets.mask("-p1 hunter2-long,hunter2") == "-p1 <KEY>,<PW>".bytes
  expect secrets.found_in("x=hunter2") == ["PW".bytes]
}

test "no secret survives masking" (pieces: List<u8>) {
  secrets = secrets_of(["KEY1=aaaaaa", "KEY2=aaabbb", "KEY3=bbbaaabbb"])
  masked = secrets.mask(pieces.map(piece => ["aaa", "bbb", "a"][piece % 3]).join(""))
  expect not masked.contains("aaaaaa") and not masked.contains("aaabbb")
}

test "a text is withheld if masking it would spell a secret" {
  expect secrets_of(["DB_PASSWORD=PASSWORD"]).mask("-pPASSWORD") == "<...>".bytes
  expect secrets_of(["PW=hunter2", "KEY=ab<PW>cd"]).mask("abhunter2cd") == "<...>".bytes
}

fn masked_arguments(entry: Str, arguments: [Str]) -> List<Text> {
  secrets_of([entry])
    .mask_arguments(arguments.map(argument => copy argument.bytes))
    .map(argument => argument.utf8_lossy())
}

test "a secret is masked after the shell has split it, and the other arguments are kept" {
  value = each("correct horse battery", " correct  horse\nbattery\n")
  expect masked_arguments("PW={value}", ["gpg", "", "a b", "-pcorrect", "horse", "battery", "x"])
    == ["gpg", "", "a b", "-p<PW>", "x"]
  expect masked_arguments("TOKEN=hunter2\n", ["gh", "hunter2"]) == ["gh", "<TOKEN>"]
}

test "all of a command is withheld if a secret is only partly split" {
  expect masked_arguments("PW=correct horse battery", ["gpg", "correct horse", "battery"])
    == ["<...>"]
}
