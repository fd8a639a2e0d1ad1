// The user's accounts with the providers, from providers.json.
import error
import json { Json }
import settings
import system { Setting }
import time
import web
import client/credential_file
import ./lanes { Limits }

pub type Name = Text where not it.is_blank(), "can't be blank"
pub type Credits = Int where it >= 0
pub type Concurrency = Int where 1 <= it <= 65_535  // Each call needs a port of its own.
pub type Seconds = time.Seconds where it > 0s, "must be more than 0"

pub data Account {
  name: Name,
  url: Setting,
  token_file: Text? = none,
  credits: Credits,
  settle_seconds: Seconds,  // No default would be safe, since it's the provider's promise.
  concurrency: Concurrency = 4,
  timeout_seconds: Seconds = 30s,
  patience_seconds: Seconds = 5m,
}

pub Account is Json

pub data Accounts { providers: List<Account> }
  where not providers.is_empty(), "list at least one provider",
    has_distinct_names(providers), "two providers have the same name"

pub Accounts is Json

fn has_distinct_names(all: [Account]) -> Bool {
  Set.of(all.map(account => account.name)).size == all.size
}

pub fn Account.limits(self) -> Limits {
  Limits {
    name: @name,
    credits: @credits,
    concurrency: @concurrency,
    settle: @settle_seconds,
    patience: @patience_seconds,
  }
}

pub fn Account.client(self, folder: Path) -> web.Client {
  // A retry would be a submission that the ledger knows nothing of.
  claim if succeeds { result.retry is none }

  url = settings.parse_url(@url) else fail error.other("its url isn't an http or https URL")
  var api = web.Client { site: web.site(url), timeout: @timeout_seconds }
  if @token_file is some(name) {
    api.auth = credential_file.read("{folder}/{name}", url, :bearer)
  }

  api
}
