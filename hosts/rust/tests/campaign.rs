//! Runs the campaign job itself.

use std::collections::BTreeSet;
use std::ffi::OsStr;
use std::fs;
use std::path::Path;
use std::process::Command;

const GRAMMAR: &str = "demo/winter.grammar";
const CATALOG: &str = "demo/catalog.tsv";
const HEADER: &str = "sku\tname\tbrand\tstock\tdiscount\tships_free";

/// Returns the job's exit code, its output and its messages.
fn campaign(args: &[impl AsRef<OsStr>]) -> (i32, String, String) {
    let run = Command::new(env!("CARGO_BIN_EXE_campaign"))
        .args(args)
        .output()
        .unwrap();
    let text = |bytes| String::from_utf8(bytes).unwrap();
    (
        run.status.code().unwrap(),
        text(run.stdout),
        text(run.stderr),
    )
}

fn saved(name: &str, contents: &(impl AsRef<[u8]> + ?Sized)) -> String {
    let path = Path::new(env!("CARGO_TARGET_TMPDIR")).join(name);
    fs::write(&path, contents).unwrap();
    path.to_str().unwrap().into()
}

/// Returns one product's ads, each as its number, such as "#1 of 4", and its text.
fn ads_for<'a>(sku: &str, output: &'a str) -> Vec<(&'a str, &'a str)> {
    output
        .lines()
        .filter_map(|line| line.strip_prefix(sku)?.strip_prefix('\t')?.split_once('\t'))
        .collect()
}

#[test]
fn a_product_gets_all_its_headlines_if_it_has_too_few() {
    let (code, output, messages) = campaign(&[GRAMMAR, CATALOG, "30", "99", "1"]);
    assert_eq!((code, &*messages), (0, "104: no allowed headline fits\n"));
    assert_eq!(ads_for("104", &output), []);

    let mut ads = ads_for("102", &output);
    ads.sort();
    assert_eq!(
        ads,
        [
            ("#0 of 6", "Shop Café Mug - In Stock"),
            ("#1 of 6", "Shop Café Mug - Only 3 Left"),
            ("#2 of 6", "Shop Café Mug"),
            ("#3 of 6", "Get Café Mug - In Stock"),
            ("#4 of 6", "Get Café Mug - Only 3 Left"),
            ("#5 of 6", "Get Café Mug"),
        ]
    );
}

#[test]
fn an_ad_makes_a_claim_only_if_its_row_backs_it_up() {
    let mut catalog = format!("{HEADER}\n");
    let mut rows = Vec::new();
    for stock in ["", "-1", "0", "9", "10"] {
        for discount in ["", "0", "15"] {
            for ships_free in ["", "false", "true"] {
                // Many of these are the same number, and differ only in how it's padded.
                let sku = format!("{:01$}", rows.len() % 5, 1 + rows.len() / 5);
                catalog += &format!("{sku}\tMug\t\t{stock}\t{discount}\t{ships_free}\r\n");
                rows.push((sku, stock, discount, ships_free));
            }
        }
    }

    let (code, output, _) = campaign(&[GRAMMAR, &saved("all.tsv", &catalog), "30", "99", "1"]);
    assert_eq!(code, 0);
    for (sku, stock, discount, ships_free) in rows {
        let ads = ads_for(&sku, &output);
        let says = |words| ads.iter().any(|(_, text)| text.contains(words));
        assert_eq!(says("Free Shipping"), ships_free == "true");
        assert_eq!(says("In Stock"), matches!(stock, "9" | "10"));
        assert_eq!(says("Left"), stock == "9");
        for words in ["Sale", "% Off", "Save on"] {
            assert_eq!(says(words), discount == "15");
        }

        assert!(ads.iter().all(|(_, text)| text.chars().count() <= 30));
    }
}

#[test]
fn a_seed_repeats_its_ads_and_like_products_get_different_ones() {
    let rows: String = (0..20)
        .map(|sku| format!("{sku}\tMug\tFjell\t5\t10\ttrue\n"))
        .collect();
    let catalog = saved("alike.tsv", &format!("{HEADER}\n{rows}"));
    let run = |seed| campaign(&[GRAMMAR, &catalog, "60", "3", seed]).1;

    let output = run("7");
    assert_eq!(output, run("7"));
    assert_ne!(output, run("8"));

    let picks: BTreeSet<_> = (0..20)
        .map(|sku| ads_for(&sku.to_string(), &output))
        .collect();
    assert_eq!(picks.len(), 20);
    assert!(picks.iter().all(|ads| ads.len() == 3));
}

#[test]
fn bad_input_is_named_and_no_ad_is_submitted() {
    let refusal = |args: &[&str]| {
        let (code, output, messages) = campaign(args);
        assert_eq!((code, &*output), (1, ""));
        messages
    };

    assert!(refusal(&[]).starts_with("usage: "));
    assert!(refusal(&[GRAMMAR, CATALOG, "-1", "2", "1"]).starts_with("usage: "));
    assert!(refusal(&["nowhere", CATALOG, "30", "2", "1"]).starts_with("nowhere: "));

    let typo = saved("typo.grammar", "headline = verb");
    assert_eq!(
        refusal(&[&typo, CATALOG, "30", "2", "1"]),
        format!("{typo}: line 1, column 12: `verb` isn't defined above\n")
    );

    let rows = format!("{HEADER}\n1\tMug\t\t\t\t\n2\tCup\t\tfew\t\t\n");
    let bad_row = saved("bad_row.tsv", &rows);
    assert_eq!(
        refusal(&[GRAMMAR, &bad_row, "30", "2", "1"]),
        format!("{bad_row}: line 3: bad stock\n")
    );

    let wrong_kind = saved("wrong_kind.grammar", r#"flag stock headline = "Shop""#);
    assert_eq!(
        refusal(&[&wrong_kind, CATALOG, "30", "2", "1"]),
        "101: `stock` has to be a flag\n"
    );
}

#[test]
fn a_catalog_with_only_its_header_gives_no_ads_and_no_warnings() {
    let catalog = saved("header.tsv", &format!("{HEADER}\n"));
    assert_eq!(
        campaign(&[GRAMMAR, &catalog, "30", "2", "2027"]),
        (0, "".into(), "".into())
    );
}

#[test]
fn a_catalog_whose_contents_are_not_utf8_is_refused() {
    let rows = fs::read_to_string(CATALOG).unwrap();
    let latin1: Vec<u8> = rows.chars().map(|c| c.try_into().unwrap()).collect();
    let catalog = saved("latin1.tsv", &latin1);
    let (code, output, messages) = campaign(&[GRAMMAR, &catalog, "30", "2", "2027"]);
    assert_eq!((code, &*output), (1, ""));
    assert!(messages.starts_with(&format!("{catalog}: ")));
}

#[test]
fn an_ad_goes_to_the_sku_as_the_catalog_spells_it() {
    let rows = format!("{HEADER}\n007\tMug\t\t\t\t\n7\tCup\t\t\t\t\n");
    let (_, output, _) = campaign(&[GRAMMAR, &saved("zeros.tsv", &rows), "7", "9", "1"]);
    assert_eq!(output, "007\t#0 of 1\tGet Mug\n7\t#0 of 1\tGet Cup\n");
}

/// Runs the job on some rows, of which the library refuses one.
fn run_with_a_refused_row(rows: usize, refused: usize) -> (i32, String, String) {
    let row = |sku| {
        format!(
            "{sku}\tMug\t\t{}\t\t\n",
            if sku == refused { "3" } else { "" }
        )
    };
    let catalog = format!("{HEADER}\n{}", (0..rows).map(row).collect::<String>());
    let grammar = saved("refused.grammar", r#"flag stock headline = "Shop""#);
    campaign(&[&grammar, &saved("refused.tsv", &catalog), "30", "2", "1"])
}

#[test]
fn a_refused_product_stops_the_job_before_any_ad_is_submitted() {
    // The longest catalog has more ads than a buffer would hold back.
    for rows in [2, 3, 5000] {
        for refused in [0, rows / 2, rows - 1] {
            let message = format!("{refused}: `stock` has to be a flag\n");
            assert_eq!(
                run_with_a_refused_row(rows, refused),
                (1, "".into(), message)
            );
        }
    }
}

#[test]
fn a_fallback_is_submitted_like_any_other_ad_unless_it_breaks_a_rule() {
    let source = fs::read_to_string(GRAMMAR).unwrap() + r#"fallback "Shop {brand} Today""#;
    let grammar = saved("fallback.grammar", &source);
    let rows = fs::read_to_string(CATALOG).unwrap()
        + "105\t\tGreat Northern Outfitters\t\t\t\n"
        + "106\t\tYard Sale\t\t0\t\n";
    let catalog = saved("fallback.tsv", &rows);

    let (_, without, _) = campaign(&[GRAMMAR, &catalog, "30", "2", "2027"]);
    assert_eq!(
        campaign(&[&grammar, &catalog, "30", "2", "2027"]),
        (
            0,
            without + "104\t#0 of 1\tShop Fjell Today\n",
            "104: got the fallback\n105: no allowed headline fits\n106: no allowed headline fits\n"
                .into()
        )
    );
}

#[test]
fn a_fallback_does_not_hide_a_wrong_detail_name() {
    let source = r#"text title, brand  fallback "Shop {brand} Today"  headline = "Shop {title}""#;
    let run = |source: &str| campaign(&[&saved("title.grammar", source), CATALOG, "30", "2", "1"]);

    let (code, output, messages) = run(source);
    let ads = [101, 103, 104].map(|sku| format!("{sku}\t#0 of 1\tShop Fjell Today\n"));
    assert_eq!((code, output), (0, ads.concat()));
    assert_eq!(
        messages,
        "101: got the fallback\n102: no allowed headline fits\n\
         103: got the fallback\n104: got the fallback\n"
    );

    let (code, _, messages) = run(&source.replace("title", "name"));
    assert_eq!((code, &*messages), (0, "104: got the fallback\n"));
}

#[test]
fn each_product_without_an_ordinary_headline_is_named_in_the_catalogs_order() {
    // An ordinary headline here has no choices, and may say just what the fallback would.
    let source = r#"text name, brand  flag ships_free  claim "free" if ships_free  once "mug"
                    fallback "{brand}"  headline = name"#;
    let cells = ["Mug", "", " ", "Far Too Long", "Free Mug", "Mug Mug"];

    let (mut rows, mut expected) = (format!("{HEADER}\n"), String::new());
    let mut sku = 100;
    for name in cells {
        for brand in cells {
            sku -= 1;
            rows += &format!("{sku}\t{name}\t{brand}\t\t\t\n");
            match (name, brand) {
                ("Mug", _) => {}
                (_, "Mug") => expected += &format!("{sku}: got the fallback\n"),
                _ => expected += &format!("{sku}: no allowed headline fits\n"),
            }
        }
    }

    let (grammar, catalog) = (saved("named.grammar", source), saved("named.tsv", &rows));
    for ads in ["0", "2"] {
        let (code, _, messages) = campaign(&[&grammar, &catalog, "10", ads, "1"]);
        assert_eq!((code, &messages), (0, &expected));
    }
}

#[cfg(target_os = "linux")]
#[test]
fn a_warning_that_cannot_be_written_does_not_stop_the_ads() {
    let source = r#"text title  fallback "Shop"  headline = title"#;
    let run = Command::new(env!("CARGO_BIN_EXE_campaign"))
        .args([&saved("full.grammar", source), CATALOG, "30", "2", "1"])
        .stderr(fs::File::options().write(true).open("/dev/full").unwrap())
        .output()
        .unwrap();
    let ads = [101, 102, 103, 104].map(|sku| format!("{sku}\t#0 of 1\tShop\n"));
    assert_eq!(run.status.code(), Some(0));
    assert_eq!(run.stdout, ads.concat().as_bytes());
}

// Other systems may refuse such a name.
#[cfg(target_os = "linux")]
#[test]
fn an_argument_that_is_not_utf8_names_a_file_or_gets_a_plain_error() {
    use std::os::unix::ffi::OsStrExt;

    let path = |name| Path::new(env!("CARGO_TARGET_TMPDIR")).join(OsStr::from_bytes(name));
    let (grammar, catalog) = (path(b"\xE9t\xE9.grammar"), path(b"caf\xE9.tsv"));
    fs::write(&grammar, fs::read(GRAMMAR).unwrap()).unwrap();
    fs::write(&catalog, fs::read(CATALOG).unwrap()).unwrap();

    let usual = [GRAMMAR, CATALOG, "30", "2", "2027"].map(OsStr::new);
    let mut renamed = usual;
    (renamed[0], renamed[1]) = (grammar.as_os_str(), catalog.as_os_str());
    let run = campaign(&renamed);
    assert_eq!(run, campaign(&usual));
    assert_eq!((run.0, run.1.lines().count()), (0, 6));

    for at in 0..usual.len() {
        let mut args = usual;
        args[at] = OsStr::from_bytes(b"3\xE9");
        let (code, output, messages) = campaign(&args);
        assert_eq!((code, &*output), (1, ""));
        assert!(messages.starts_with(match at {
            0 | 1 => "3\u{fffd}: No such file",
            _ => "usage: ",
        }));
    }
}
