//! A small campaign job. It picks some ads for each product, and prints what it would submit.

mod catalog;

use std::error::Error;
use std::ffi::{OsStr, OsString};
use std::fmt::Display;
use std::io::{self, Write};
use std::process::ExitCode;
use std::str::FromStr;
use std::{env, fs};

use stet_adfit::Grammar;

const USAGE: &str = "usage: campaign GRAMMAR CATALOG LIMIT ADS_PER_PRODUCT SEED";

fn main() -> ExitCode {
    match run() {
        Ok(()) => ExitCode::SUCCESS,
        Err(error) => {
            eprintln!("{error}");
            ExitCode::FAILURE
        }
    }
}

fn run() -> Result<(), Box<dyn Error>> {
    let args: Vec<OsString> = env::args_os().skip(1).collect();
    let [grammar_path, catalog_path, limit, ads, seed] = &args[..] else {
        return Err(USAGE.into());
    };
    let (Some(limit), Some(ads), Some(seed)) = (number(limit), number(ads), number::<u64>(seed))
    else {
        return Err(USAGE.into());
    };

    let grammar = load(grammar_path, Grammar::compile)?;

    // Nothing is submitted until every product has been accepted.
    let mut output = Vec::new();
    for item in load(catalog_path, catalog::parse)? {
        let headlines = grammar
            .headlines(&item.product, limit)
            .map_err(|error| format!("{}: {error}", item.sku))?;

        let count = headlines.count()?;
        if count == 0 {
            warn(&item.sku, "no allowed headline fits");
        } else if headlines.got_fallback()? {
            warn(&item.sku, "got the fallback");
        }

        // Each product has its own seed, or similar products would all get the same choices.
        for ad in headlines.sample(ads, seed.rotate_left(32) ^ item.seed)? {
            writeln!(
                output,
                "{}\t#{} of {count}\t{}",
                item.sku, ad.number, ad.text
            )?;
        }
    }

    Ok(io::stdout().write_all(&output)?)
}

/// A warning that can't be written mustn't stop the ads, as it would with `eprintln!`.
fn warn(sku: &str, message: &str) {
    let _ = io::stderr().write_all(format!("{sku}: {message}\n").as_bytes());
}

fn number<T: FromStr>(arg: &OsStr) -> Option<T> {
    arg.to_str()?.parse().ok()
}

fn load<T, E: Display>(path: &OsStr, parse: fn(&str) -> Result<T, E>) -> Result<T, String> {
    let name = path.to_string_lossy();
    let text = fs::read_to_string(path).map_err(|error| format!("{name}: {error}"))?;
    parse(&text).map_err(|error| format!("{name}: {error}"))
}
