//! Calls the built library as a campaign job would.

use std::collections::HashSet;
use std::thread;
use std::time::{Duration, Instant};

use stet_adfit::{stet::Error::Failed, Grammar, GrammarError, Product, ProductError, Value};

const WINTER: &str = include_str!("../demo/winter.grammar");
const OFFERS: &str = include_str!("../demo/offers.grammar");

fn product(name: &str, ships_free: Value) -> Product {
    let details = [
        ("name".into(), Value::Text(name.into())),
        ("ships_free".into(), ships_free),
    ];
    Product {
        details: details.into(),
    }
}

fn mug() -> Product {
    product("Mug", Value::Flag(false))
}

/// Returns a grammar in which each rule uses the one before it so many times.
fn tower(bottom: &str, height: usize, uses: usize) -> String {
    let rules: String = (0..height)
        .map(|level| format!("r{} ={}\n", level + 1, format!(" r{level}").repeat(uses)))
        .collect();
    format!("r0 = {bottom}\n{rules}headline = r{height}")
}

#[test]
fn threads_share_a_grammar_and_every_ad_keeps_the_rules() {
    let grammar = &Grammar::compile(WINTER).unwrap();
    thread::scope(|scope| {
        for ships_free in [false, true, false, true] {
            scope.spawn(move || {
                for length in 1..40 {
                    let item = product(&"é".repeat(length), Value::Flag(ships_free));
                    let headlines = grammar.headlines(&item, 30).unwrap();
                    let ads = headlines.sample(1000, 7).unwrap();
                    let choices: HashSet<_> = ads.iter().map(|ad| &ad.choices).collect();
                    assert_eq!(choices.len() as i64, headlines.count().unwrap());
                    assert!(ads.iter().all(|ad| ad.text.chars().count() <= 30));

                    let has_room = length + "Get  - Free Shipping".len() <= 30;
                    let is_claimed = ads.iter().any(|ad| ad.text.contains("Free Shipping"));
                    assert_eq!(is_claimed, ships_free && has_room);
                }
            });
        }
    });
}

#[test]
fn a_product_takes_under_50_ms_with_a_dozen_lists() {
    let grammar = Grammar::compile(OFFERS).unwrap();
    let mut item = product("Fjell Down Parka", Value::Flag(true));
    item.details.extend([
        ("brand".into(), Value::Text("Fjell".into())),
        ("stock".into(), Value::Number(3)),
        ("discount".into(), Value::Number(20)),
    ]);

    // The best of several runs leaves out the time that other tests take from this one.
    let times = (0..10).map(|_| {
        let start = Instant::now();
        grammar.headlines(&item, 90).unwrap();
        start.elapsed()
    });
    assert!(times.min().unwrap() < Duration::from_millis(50));

    let headlines = grammar.headlines(&item, 90).unwrap();
    let ads = headlines.sample(2000, 7).unwrap();
    assert_eq!(ads.len(), 2000);
    for ad in ads {
        let mentions = |wording| ad.text.matches(wording).count();
        assert_eq!(mentions("Fjell"), 1, "{}", ad.text);
        assert!(mentions("In Stock") + mentions("3 Left") <= 1, "{}", ad.text);
    }
}

#[test]
fn failures_arrive_with_their_types_and_messages() {
    let Err(Failed(GrammarError::Invalid(error))) = Grammar::compile("\nheadline = verb") else {
        panic!("an unknown name has to be refused");
    };
    assert_eq!((error.line, error.column), (2, 12));

    let grammar = Grammar::compile(WINTER).unwrap();
    let error = grammar
        .headlines(&product("Mug", Value::Number(1)), 30)
        .unwrap_err();
    assert!(matches!(error, Failed(ProductError::WrongKind(_))));
    assert_eq!(error.to_string(), "`ships_free` has to be a flag");
}

#[test]
fn a_quintillion_headlines_are_counted_and_sampled() {
    // This is 300,000 phrases, which is near the default limit on a grammar's size.
    let words: Vec<String> = (0..100_000).map(|n| format!("\"{n:05}\"")).collect();
    let digits: Vec<String> = (0..10).map(|n| format!("\"{n}\"")).collect();
    let source = format!(
        "w = {} d = {} headline = w w w d d d",
        words.join("|"),
        digits.join("|")
    );
    let headlines = Grammar::compile(&source)
        .unwrap()
        .headlines(&mug(), 18)
        .unwrap();
    assert_eq!(headlines.count().unwrap(), 10_i64.pow(18));
    for ad in headlines.sample(500, 1).unwrap() {
        assert_eq!(ad.text, format!("{:018}", ad.number));
    }
}

#[test]
fn the_longest_and_deepest_grammars_work_on_a_small_stack() {
    let work = || {
        let long = tower(r#"["a"]"#, 16, 2) + r#" flag ok claim "aa" if ok"#;
        let headlines = Grammar::compile(&long)
            .unwrap()
            .headlines(&mug(), 2)
            .unwrap();
        assert_eq!(headlines.count().unwrap(), 1 << 16);
        assert_eq!(
            headlines.variant(0).unwrap().unwrap().choices.len(),
            1 << 16
        );

        let (open, close) = ("(".repeat(99), ")".repeat(99));
        let nested =
            format!(r#"flag ships_free headline = {open}"a" if {open}ships_free{close}{close}"#);
        for source in [nested, tower(r#""a""#, 490, 1)] {
            let item = product("Mug", Value::Flag(true));
            let headlines = Grammar::compile(&source)
                .unwrap()
                .headlines(&item, 1)
                .unwrap();
            assert_eq!(headlines.count().unwrap(), 1);
        }

        let too_deep = Grammar::compile(&tower(r#""a""#, 5000, 1));
        assert!(matches!(too_deep, Err(Failed(GrammarError::TooDeep))));
        let too_large = Grammar::compile(&tower(r#""a""#, 64, 2));
        assert!(matches!(too_large, Err(Failed(GrammarError::TooLarge(_)))));
    };

    thread::Builder::new()
        .stack_size(1 << 20)
        .spawn(work)
        .unwrap()
        .join()
        .unwrap();
}
